// Who lives in the pool, as a field guide that counts them.
import browser
import ../art/graphics
import ../art/portraits { Resident, draw_portrait, portrait_size }
import ../rules/animals { Animal }
import ../rules/growth { cover }
import ../rules/species { Species }
import ../state/lens
import ../state/visit
import ./lore

pub view Census() {
  live with_star = visit.shown.species_count()
  live without_star = visit.shown.starless_count()

  <section class="panel census">
    <header>
      <h2>
        <b>
          {if lens.is_starless { @without_star } else { @with_star }}
        </b>
        " species"
      </h2>
      <p class="other-count muted">
        if lens.is_starless {
          "{@with_star} with the star"
        } else {
          "{@without_star} without the star"
        }
      </p>
    </header>
    <ul>
      for species in Species.all { <Entry resident={:attached(species)}/> }
      <Entry resident={:star}/>
      for animal in Animal.all { <Entry resident={:animal(animal)}/> }
    </ul>
    <Lore/>
  </section>
}

view Entry(resident: Resident) {
  live count = count_of(resident)

  <li>
    if pick_of(resident) is some(pick) {
      <button
        class="plain entry"
        class.absent={@count == 0}
        aria-pressed={lens.pick == pick}
        on.click={lens.toggle(pick)}
      >
        <Card resident={resident} count={@count}/>
      </button>
    } else {
      <div class="entry" class.absent={@count == 0}>
        <Card resident={resident} count={@count}/>
      </div>
    }
  </li>
}

view Card(resident: Resident, count: Size) {
  live patches: Text? = if resident is :attached(_) {
    count.with_noun("patch", "patches")
  } else {
    none
  }

  <canvas
    width={portrait_size}
    height={portrait_size}
    aria-hidden="true"
    on.mount={await keep_drawn(element, resident)}
  ></canvas>
  <span class="name">{name_of(resident)}</span>
  if count > 0 {
    <span class="tally" aria-label={@patches}>{count}</span>
  } else {
    <span class="sr-only">"none"</span>
  }
}

fn name_of(resident: Resident) -> Str {
  match resident {
    :attached(species) => species.label
    :star => "Ochre star"
    :animal(animal) => animal.label
  }
}

// An attached species is counted by its patches.
fn count_of(resident: Resident) -> Size {
  match resident {
    :attached(species) => cover(lens.bed, species)
    :star => if lens.is_starless { 0 } else { 1 }
    :animal(animal) => lens.animals.homes(animal).size
  }
}

// The star can't be chosen.
fn pick_of(resident: Resident) -> lens.Pick? {
  match resident {
    :attached(species) => :species(species)
    :star => none
    :animal(animal) => :animal(animal)
  }
}

fn keep_drawn(canvas: HTMLCanvasElement, resident: Resident) {
  loop {
    drawn_after = graphics.restorations
    if graphics.pen_of(canvas) is some(pen) { draw_portrait(pen, resident) }
    await until graphics.restorations != drawn_after
  }
}

view Lore() {
  <p class="lore" aria-live="polite">
    if lens.species is some(species) {
      <strong>"{species.label}. "</strong>
      "{lore.range(species)} {lore.foothold(species)} "
      <span class="muted">{lore.note(species)}</span>
    } else if lens.animal is some(animal) {
      <strong>"{animal.label}. "</strong>
      {lore.needs(animal)}
    } else {
      <span class="muted">
        "Each number is the patches that a species holds, or how many there are of an animal. Choose one to find it on the rock, and to see what it needs."
      </span>
    }
  </p>
}
