// How the limpet finds its food.
import ./grid { Spot, neighbors, touches }
import ./growth { Bed }
import ./patch { Owner, Patch }
import ./routes { is_walk }

// How many steps it can take at one high tide.
pub const limpet_steps = 3

// It's lost at this many high tides running without a meal.
pub const limpet_starves_at = 6

pub type TidesUnfed = Int where 0 <= it < limpet_starves_at

pub data Limpet { spot: Spot, tides_unfed: TidesUnfed = 0 }

pub fn is_food(patch: Patch) -> Bool {
  claim result
    == (patch.height is :middle | :high
      and patch.owner is some(Owner { species: :sea_lettuce | :nori, age })
      and age >= 3)

  owner = patch.owner else return false
  is_weed = owner.species is :sea_lettuce | :nori
  is_weed and owner.stage() != :young and patch.height is :middle | :high
}

// The steps begin with the patch that the limpet is on.
pub data Crawl { steps: List<Spot>, end: Spot }

// It goes from patch to touching patch, and never enters the pool or crosses mussels.
pub spec fn is_crawl(crawl: Crawl, bed: Bed, from: Spot, most_steps: Int) -> Bool {
  is_walk(crawl.steps, [from], crawl.end)
    and crawl.steps.size <= most_steps + 1
    and (every i in 1..crawl.steps.size {
      bed[crawl.steps[i]].height != :pool and bed[crawl.steps[i]].species() != :mussel
    })
}

// Every way that it could go. There are a few hundred at most.
fn crawls(bed: Bed, from: Spot, most_steps: Size) -> List<Crawl> {
  claim every crawl: Crawl { result.has(crawl) == is_crawl(crawl, bed, from, most_steps) }

  staying: List<Crawl> = [Crawl { steps: [from], end: from }]
  if most_steps == 0 { return staying }
  shorter = crawls(bed, from, most_steps - 1)
  longer = shorter.flat_map(crawl => steps_on(crawl, bed))
  prove every crawl: Crawl {
    if is_crawl(crawl, bed, from, most_steps) and crawl.steps.size > 1 { longer.has(crawl) }
  } by {
    if is_crawl(crawl, bed, from, most_steps) and crawl.steps.size > 1 {
      // It's one step on from a shorter crawl.
      last = crawl.steps.size - 1
      start = Crawl { steps: crawl.steps[..last], end: crawl.steps[last - 1] }
      prove is_crawl(start, bed, from, most_steps - 1)
    }
  }

  prove every crawl in longer { is_crawl(crawl, bed, from, most_steps) }

  staying + longer
}

fn steps_on(crawl: Crawl, bed: Bed) -> List<Crawl> {
  claim every next: Crawl {
    result.has(next)
      == (next.steps == crawl.steps + [next.end]
        and touches(crawl.end, next.end)
        and bed[next.end].height != :pool
        and bed[next.end].species() != :mussel)
  }

  neighbors(crawl.end)
    .filter(end => bed[end].height != :pool and bed[end].species() != :mussel)
    .map(end => Crawl { steps: crawl.steps + [end], end })
}

// The nearest food in range, or the first along the rows of those that are equally near.
pub fn nearest_food(bed: Bed, from: Spot) -> Spot? {
  claim if result is some(meal) {
    is_food(bed[meal]) and (any crawl: Crawl { crawl.end == meal and is_nearest(crawl, bed, from) })
  }

  claim every crawl: Crawl {
    if is_crawl(crawl, bed, from, 3) and is_food(bed[crawl.end]) { result is not none }
  }

  to_food = crawls(bed, from, limpet_steps).filter(crawl => is_food(bed[crawl.end]))
  to_food.min_by(crawl => (crawl.steps.size, crawl.end))?.end
}

spec fn is_nearest(crawl: Crawl, bed: Bed, from: Spot) -> Bool {
  is_crawl(crawl, bed, from, 3)
    and (every other: Crawl {
      if is_crawl(other, bed, from, 3) and is_food(bed[other.end]) {
        (crawl.steps.size, crawl.end) <= (other.steps.size, other.end)
      }
    })
}

// The shortest way to a patch that's in range.
pub fn way_to(bed: Bed, from: Spot, to: Spot) -> Crawl? {
  claim if result is some(crawl) { crawl.end == to and is_crawl(crawl, bed, from, 3) }

  crawls(bed, from, limpet_steps).filter(crawl => crawl.end == to).min_by(crawl => crawl.steps.size)
}

// The limpet after a high tide. `bed` is the rock as that tide has changed it.
pub fn next_limpet(limpet: Limpet?, bed: Bed) -> Limpet? {
  claim if limpet is none {
    every spot: Spot {
      if is_food(bed[spot]) {
        result is some(Limpet { spot: first, tides_unfed: 0 }) and first <= spot
      }
    }
  }

  claim if limpet is none and result is some(newcomer) { is_food(bed[newcomer.spot]) }
  claim if limpet is some(Limpet { spot, tides_unfed }) {
    if bed[spot].species() == :mussel {
      result is none
    } else if nearest_food(bed, spot) is some(meal) {
      result == Limpet { spot: meal, tides_unfed: 0 }
    } else if tides_unfed + 1 == 6 {
      result is none
    } else {
      result is some(unfed) and unfed.spot == spot and unfed.tides_unfed == tides_unfed + 1
    }
  }

  // It's never left among mussels, and never has a meal of anything but its food.
  claim if result is some(next) {
    bed[next.spot].species() != :mussel and (next.tides_unfed > 0 or is_food(bed[next.spot]))
  }

  Limpet { spot, tides_unfed } = limpet else return Limpet { spot: try bed.find_where(is_food) }
  if bed[spot].species() == :mussel { return none }
  if nearest_food(bed, spot) is some(meal) { return Limpet { spot: meal } }
  Limpet { spot, tides_unfed: try TidesUnfed.of(tides_unfed + 1) }
}
