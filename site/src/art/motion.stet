// The parts of a tide as they're played back, and where the star and the limpet are in each.
import ../rules/grid { Spot }
import ./layout { Point, middle }

pub type Phase = crawling(List<Spot>) | feeding(Spot) | flooding | grazing(Grazing) | ebbing

// A limpet's walk to its meal, in the keeper's pool or in the twin.
pub data Grazing { steps: List<Spot>, is_starless: Bool, is_under_sea: Bool }

// `progress` runs from 0 to 1.
pub data Motion { phase: Phase, progress: F64 }

pub fn eased(progress: F64) -> F64 { progress * progress * (3.0 - 2.0 * progress) }

// It's none while the star is at rest.
pub fn Motion.star_point(self) -> Point? {
  match @phase {
    :crawling(steps) => along(steps, eased(@progress))
    :feeding(meal) => middle(meal)
    :flooding | :grazing(_) | :ebbing => none
  }
}

// `left` is how much of its meal it has yet to eat, from 1 down to 0.
pub data Grazer { point: Point, meal: Spot, left: F64 }

// The meal takes as long as one step. It's none unless that pool's limpet is on the move.
pub fn Motion.grazer(self, is_starless: Bool) -> Grazer? {
  :grazing(Grazing { steps, is_starless: is_twins, .. }) = @phase else return none
  if is_twins != is_starless { return none }
  (done, last) = (@progress * F64(steps.size), steps.size - 1)
  Grazer {
    point: along(steps, if done < F64(last) { done / F64(last) } else { 1.0 }),
    meal: steps[last],
    left: min(F64(steps.size) - done, 1.0),
  }
}

fn along(steps: [Spot], share: F64) -> Point {
  last = steps.size - 1
  distance = share * F64(last)
  passed = distance.floor().to_int_clamped(0, last)
  middle(steps[passed]).toward(middle(steps[min(passed + 1, last)]), distance - F64(passed))
}

// How much of the rock the sea covers, from 0 to 1.
pub fn Motion.sea_level(self) -> F64 {
  match @phase {
    :flooding => eased(@progress)
    :grazing(walk) => if walk.is_under_sea { 1.0 } else { 0.0 }
    :ebbing => 1.0 - eased(@progress)
    :crawling(_) | :feeding(_) => 0.0
  }
}

test "the star crawls from the first step to the last" {
  expect along([3, 4, 17], 0.0) == middle(3) and along([3, 4, 17], 0.5) == middle(4)
  expect along([3, 4, 17], 1.0) == middle(17) and along([3], 0.5) == middle(3)
}

test "the limpet reaches its meal before it eats, and only walks in its own pool" {
  phase = Phase.grazing(Grazing { steps: [20, 19, 18, 17], is_starless: false, is_under_sea: true })
  (progress, spot, left) = each((0.0, 20, 1.0), (0.75, 17, 1.0), (0.875, 17, 0.5), (1.0, 17, 0.0))
  expect Motion { phase, progress }.grazer(false) == Grazer { point: middle(spot), meal: 17, left }
  expect Motion { phase, progress }.grazer(true) is none
}
