// The tests know each species and each animal by its colors, which are written out here and not
// taken from art/.
import test_tabs { TestColor }
import ../art/layout { Point }
import ../rules/animals { Animal }
import ../rules/species { Species }
import ./helpers { Picture }

// A color's hue in degrees, and its saturation and lightness in percent.
fn hsl(color: TestColor) -> (Int, Int, Int) {
  TestColor { r, g, b, .. } = color
  (most, least) = (max(r, max(g, b)), min(r, min(g, b)))
  (spread, lightness) = (most - least, (most + least) * 100 / 510)
  if spread == 0 { return (0, 0, lightness) }
  (base, lean) = if most == r {
    (360, g - b)
  } else if most == g {
    (120, b - r)
  } else {
    (240, r - g)
  }

  ((base + 60 * lean / spread) % 360, spread * 100 / (255 - (most + least - 255).abs()), lightness)
}

// A color that each species has, and that the others and the rock don't.
table species_colored(hue: Int, saturation: Int, lightness: Int) -> Species? {
  85..=115  | 48..=70  | 42..=62 => :sea_lettuce
  305..=342 | 28..=39  | 32..=49 => :nori
  34..=42   | 44..=100 | 92..=98 => :acorn_barnacle
  331..=351 | 76..=84  | 75..=77 => :coralline
  40..=55   | 60..=80  | 44..=63 => :sea_sac
  50..=72   | 44..=56  | 28..=51 => :rockweed
  43..=47   | 36..=44  | 93..=94 => :goose_barnacle
  0..=10    | 68..=80  | 46..=54 => :sponge
  82..=98   | 16..=33  | 50..=78 => :pink_anemone
  148..=156 | 60..=76  | 34..=62 => :green_anemone
  212..=246 | 33..=42  | 11..=42 => :mussel
  _         | _        | _       => none
}

fn untinted(seen: Int, tint: F64, share: F64) -> Int {
  ((F64(seen) - share * tint) / (1.0 - share)).round().to_int_clamped(0, 255)
}

// Takes off the tint that the water lays over whatever lives in it, which pales down the picture.
fn without_water(color: TestColor, y: F64) -> TestColor {
  down = ((y - 400.0) / 280.0).clamp(0.0, 1.0)
  share = 0.3 - 0.06 * down
  TestColor {
    r: untinted(color.r, 30.0 + 80.0 * down, share),
    g: untinted(color.g, 170.0 + 60.0 * down, share),
    b: untinted(color.b, 190.0 + 30.0 * down, share),
  }
}

// Spirals out from the middle of a clump until one species is well ahead, since a blend at an edge
// can look like anyone. It's none for bare rock.
pub fn species_at(
  picture: Picture,
  center: Point,
  radius: F64,
  is_underwater: Bool = false,
) -> Species? {
  var seen = List<Species>()
  for i in 0..400 {
    (distance, angle) = (radius * (F64(i) / 400.0).sqrt(), F64(i) * 2.4)
    point = Point { x: center.x + distance * angle.cos(), y: center.y + distance * angle.sin() }
    color = picture.color_at(point)
    (hue, saturation, lightness) =
      hsl(if is_underwater { without_water(color, point.y) } else { color })
    species = species_colored(hue, saturation, lightness) else continue
    seen.push(species)
    if seen.count(other => other == species) >= 3 + seen.count(other => other != species) {
      return species
    }
  }

  none
}

pub table animal_colored(red: Int, green: Int, blue: Int) -> Animal? {
  168 | 50  | 204 => :crab
  185 | 131 | 74  => :sculpin
  255 | 242 | 0   => :slug
  43  | 111 | 143 => :limpet
  _   | _   | _   => none
}

// The animals that show near a point.
pub fn animals_by(picture: Picture, center: Point, radius: F64 = 32.0) -> List<Animal> {
  var seen = Set<Animal>()
  for i in 0..40 {
    (distance, angle) = (radius * (F64(i) / 40.0).sqrt(), F64(i) * 2.4)
    point = Point { x: center.x + distance * angle.cos(), y: center.y + distance * angle.sin() }
    TestColor { r, g, b, .. } = picture.color_at(point)
    if animal_colored(r, g, b) is some(animal) { seen.add(animal) }
  }

  Animal.all.filter(animal => seen.has(animal))
}
