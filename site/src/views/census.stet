// Who lives in the pool, as a field guide that counts them.
import browser
import ../art/brush { Pen }
import ../art/clumps { clump_size, draw_clump }
import ../art/creatures
import ../art/figures
import ../art/graphics
import ../rules/animals { Animal }
import ../rules/growth { cover }
import ../rules/species { Species }
import ../state/lens
import ../state/visit
import ./lore

pub view Census() {
  live with_star = visit.shown.species_count()
  live without_star = visit.shown.starless_count()

  <section class="panel census">
    <header>
      <h2>
        <b>
          {if lens.is_starless { @without_star } else { @with_star }}
        </b>
        " species"
      </h2>
      <p class="other-count muted">
        if lens.is_starless {
          "{@with_star} with the star"
        } else {
          "{@without_star} without the star"
        }
      </p>
    </header>
    <ul>
      for species in Species.all { <li><Entry species={species}/></li> }
      <li><StarEntry/></li>
      for animal in Animal.all { <li><AnimalEntry animal={animal}/></li> }
    </ul>
    <Lore/>
  </section>
}

view Entry(species: Species) {
  live patches = cover(lens.bed, species)

  <button
    class="plain entry"
    class.absent={@patches == 0}
    aria-pressed={lens.species == species}
    on.click={lens.toggle(:species(species))}
  >
    <canvas
      width="112"
      height="112"
      aria-hidden="true"
      on.mount={await keep_drawn(element, pen => draw_portrait(pen, species))}
    ></canvas>
    <span class="name">{species.label}</span>
    if @patches > 0 {
      <span class="tally" aria-label={@patches.with_noun("patch", "patches")}>{@patches}</span>
    } else {
      <span class="sr-only">"none"</span>
    }
  </button>
}

view StarEntry() {
  <div class="entry" class.absent={lens.is_starless}>
    <canvas
      width="112"
      height="112"
      aria-hidden="true"
      on.mount={await keep_drawn(element, pen => draw_portrait(pen, none))}
    ></canvas>
    <span class="name">"Ochre star"</span>
    if lens.is_starless {
      <span class="sr-only">"none"</span>
    } else {
      <span class="tally">"1"</span>
    }
  </div>
}

view AnimalEntry(animal: Animal) {
  live count = lens.animals.homes(animal).size

  <button
    class="plain entry"
    class.absent={@count == 0}
    aria-pressed={lens.animal == animal}
    on.click={lens.toggle(:animal(animal))}
  >
    <canvas
      width="112"
      height="112"
      aria-hidden="true"
      on.mount={await keep_drawn(element, pen => draw_animal_portrait(pen, animal))}
    ></canvas>
    <span class="name">{animal.label}</span>
    if @count > 0 {
      <span class="tally">{@count}</span>
    } else {
      <span class="sr-only">"none"</span>
    }
  </button>
}

fn keep_drawn(canvas: HTMLCanvasElement, draw: fn(Pen)) {
  loop {
    drawn_after = graphics.restorations
    if graphics.pen_of(canvas) is some(pen) {
      pen.reset_transform()
      pen.clear_rect(0, 0, clump_size, clump_size)
      draw(pen)
    }

    await until graphics.restorations != drawn_after
  }
}

fn draw_animal_portrait(pen: Pen, animal: Animal) {
  pen.translate(clump_size / 2.0, clump_size / 2.0 + 3.0)
  zoom = if animal == :sculpin { 1.1 } else { 1.35 }
  pen.scale(zoom, zoom)
  creatures.draw_animal(pen, animal)
}

// With no species, it's the star's portrait.
fn draw_portrait(pen: Pen, species: Species?) {
  pen.translate(clump_size / 2.0, clump_size / 2.0)
  match species {
    some(attached) => draw_clump(pen, attached, :old, 1)
    none => figures.draw_star(pen, 0.0)
  }
}

view Lore() {
  <p class="lore" aria-live="polite">
    if lens.species is some(species) {
      <strong>"{species.label}. "</strong>
      "{lore.range(species)} {lore.foothold(species)} "
      <span class="muted">{lore.note(species)}</span>
    } else if lens.animal is some(animal) {
      <strong>"{animal.label}. "</strong>
      {lore.needs(animal)}
    } else {
      <span class="muted">
        "Each number is the patches that a species holds, or how many there are of an animal. Choose one to find it on the rock, and to see what it needs."
      </span>
    }
  </p>
}
