// The parts of a tide as they're played back, and where the star is in each.
import ../rules/grid { Spot }
import ./layout { Point, middle }

pub type Phase = crawling(List<Spot>) | feeding(Spot) | flooding | ebbing

// `progress` runs from 0 to 1.
pub data Motion { phase: Phase, progress: F64 }

pub fn eased(progress: F64) -> F64 { progress * progress * (3.0 - 2.0 * progress) }

// It's none while the star is at rest.
pub fn Motion.star_point(self) -> Point? {
  match @phase {
    :crawling(steps) => along(steps, eased(@progress))
    :feeding(meal) => middle(meal)
    :flooding | :ebbing => none
  }
}

fn along(steps: [Spot], share: F64) -> Point {
  last = steps.size - 1
  distance = share * F64(last)
  passed = distance.floor().to_int_clamped(0, last)
  middle(steps[passed]).toward(middle(steps[min(passed + 1, last)]), distance - F64(passed))
}

// How much of the rock the sea covers, from 0 to 1.
pub fn Motion.sea_level(self) -> F64 {
  match @phase {
    :flooding => eased(@progress)
    :ebbing => 1.0 - eased(@progress)
    :crawling(_) | :feeding(_) => 0.0
  }
}

test "the star crawls from the first step to the last" {
  expect along([3, 4, 17], 0.0) == middle(3) and along([3, 4, 17], 0.5) == middle(4)
  expect along([3, 4, 17], 1.0) == middle(17) and along([3], 0.5) == middle(3)
}
