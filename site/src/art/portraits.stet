// The small pictures in the field guide.
import browser
import ../rules/animals { Animal }
import ../rules/species { Species }
import ./brush { Pen }
import ./clumps { clump_size, draw_clump }
import ./creatures
import ./figures

// Anyone who counts as a species.
pub type Resident = attached(Species) | star | animal(Animal)

// A portrait is a square with this side, which just holds a clump.
pub const portrait_size = clump_size

// This replaces whatever the canvas had.
pub fn draw_portrait(pen: Pen, resident: Resident) {
  center = portrait_size / 2.0
  pen.reset_transform()
  pen.clear_rect(0, 0, portrait_size, portrait_size)
  pen.translate(center, center)
  match resident {
    :attached(species) => draw_clump(pen, species, :old, 1)
    :star => figures.draw_star(pen, 0.0)
    :animal(animal) => {
      zoom = if animal == :sculpin { 1.1 } else { 1.35 }
      pen.translate(0, 3)
      pen.scale(zoom, zoom)
      creatures.draw_animal(pen, animal)
    }
  }
}
