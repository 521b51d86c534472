// Who lives in the pool, as a field guide that counts them.
import browser
import ../art/clumps { clump_size, draw_clump }
import ../art/creatures
import ../art/figures
import ../rules/animals { Animal }
import ../rules/growth { cover }
import ../rules/species { Species }
import ../state/lens
import ../state/visit
import ./lore

pub view Census() {
  live with_star = visit.shown.species_count()
  live without_star = visit.shown.starless_count()

  <section class="panel census">
    <header>
      <h2>
        <b>
          {if lens.is_starless { @without_star } else { @with_star }}
        </b>
        " species"
      </h2>
      <p class="other-count muted">
        if lens.is_starless {
          "{@with_star} with the star"
        } else {
          "{@without_star} without the star"
        }
      </p>
    </header>
    <ul>
      for species in Species.all { <li><Entry species={species}/></li> }
      <li><StarEntry/></li>
      for animal in Animal.all { <li><AnimalEntry animal={animal}/></li> }
    </ul>
    <Lore/>
  </section>
}

view Entry(species: Species) {
  live patches = cover(lens.bed, species)

  <button
    class="plain entry"
    class.absent={@patches == 0}
    aria-pressed={lens.species == species}
    on.click={lens.toggle(:species(species))}
  >
    <canvas
      width="112"
      height="112"
      aria-hidden="true"
      on.mount={draw_portrait(element, species)}
    ></canvas>
    <span class="name">{species.label}</span>
    if @patches > 0 {
      <span class="tally" aria-label={@patches.with_noun("patch", "patches")}>{@patches}</span>
    } else {
      <span class="sr-only">"none"</span>
    }
  </button>
}

view StarEntry() {
  <div class="entry" class.absent={lens.is_starless}>
    <canvas
      width="112"
      height="112"
      aria-hidden="true"
      on.mount={draw_portrait(element, none)}
    ></canvas>
    <span class="name">"Ochre star"</span>
    if lens.is_starless {
      <span class="sr-only">"none"</span>
    } else {
      <span class="tally">"1"</span>
    }
  </div>
}

view AnimalEntry(animal: Animal) {
  live count = lens.animals.homes(animal).size

  <button
    class="plain entry"
    class.absent={@count == 0}
    aria-pressed={lens.animal == animal}
    on.click={lens.toggle(:animal(animal))}
  >
    <canvas
      width="112"
      height="112"
      aria-hidden="true"
      on.mount={draw_animal_portrait(element, animal)}
    ></canvas>
    <span class="name">{animal.label}</span>
    if @count > 0 {
      <span class="tally">{@count}</span>
    } else {
      <span class="sr-only">"none"</span>
    }
  </button>
}

fn draw_animal_portrait(canvas: HTMLCanvasElement, animal: Animal) {
  pen = canvas.get_context("2d") else return
  pen.translate(clump_size / 2.0, clump_size / 2.0 + 3.0)
  zoom = if animal == :sculpin { 1.1 } else { 1.35 }
  pen.scale(zoom, zoom)
  creatures.draw_animal(pen, animal)
}

// With no species, it's the star's portrait.
fn draw_portrait(canvas: HTMLCanvasElement, species: Species?) {
  pen = canvas.get_context("2d") else return
  pen.translate(clump_size / 2.0, clump_size / 2.0)
  match species {
    some(attached) => draw_clump(pen, attached, :old, 1)
    none => figures.draw_star(pen, 0.0)
  }
}

view Lore() {
  <p class="lore" aria-live="polite">
    if lens.species is some(species) {
      <strong>"{species.label}. "</strong>
      "{lore.range(species)} {lore.foothold(species)} "
      <span class="muted">{lore.note(species)}</span>
    } else if lens.animal is some(animal) {
      <strong>"{animal.label}. "</strong>
      {lore.needs(animal)}
    } else {
      <span class="muted">
        "Each number is the patches that a species holds, or how many there are of an animal. Choose one to find it on the rock, and to see what it needs."
      </span>
    }
  </p>
}
