// The dashed line and the reasons that are given for a patch, against a plain model that's written
// from How it works and the README. It shares no figure and no helper with the rules, so it also
// tests what their proofs take as given.
import test_tabs { BrowserTab, TestColor }
import ../art/layout { Outline, Point, corners, middle, stone_point }
import ../art/scene { scene_of }
import ../rules/game { Game }
import ../rules/grid { Spot, spots }
import ../rules/pool { Pool }
import ../rules/samples { shift }
import ../rules/stones { Stone }
import ../views/words
import ./helpers { Picture, carry_stone, open_game, pool_picture, saved_game, sharp_screen }

fn patches_below(spot: Int) -> List<Int> {
  (row, column) = (spot / 13, spot % 13)
  left = if row % 2 == 0 { column - 1 } else { column }
  [left, left + 1].filter(at => 0 <= at < 13 and row < 8).map(at => (row + 1) * 13 + at)
}

// Each pair of patches that share a side.
fn sides() -> List<(Int, Int)> {
  var pairs = List<(Int, Int)>()
  for spot in spots {
    if spot % 13 < 12 { pairs.push((spot, spot + 1)) }
    for below in patches_below(spot) { pairs.push((spot, below)) }
  }

  pairs
}

// It's 0 just where the star can rest.
fn drops_on(pool: Pool, spot: Int) -> Int {
  stones = pool.stones.places.count(place => place == spot or patches_below(place).has(spot))
  match (pool.bed[spot].height, stones) {
    (:pool, _) => 0
    (:low, 0) => 2
    (:middle, 0) => 5
    (:high, 0) => 6
    (_, 1) => 1
    else => 0
  }
}

fn least_drops(drops: [Int], is_start: fn(Int) -> Bool) -> List<Int> {
  var least = spots.map(spot => if is_start(spot) { drops[spot] } else { 9_999_999 })
  pairs = sides()
  loop {
    before = least.sum()
    for (a, b) in pairs {
      least[a] = min(least[a], least[b] + drops[a])
      least[b] = min(least[b], least[a] + drops[b])
    }

    if least.sum() == before { return least }
  }
}

fn trip_costs(pool: Pool) -> List<Int> {
  drops = spots.map(spot => drops_on(pool, spot))
  out = least_drops(drops, spot => spot == pool.star)
  back = least_drops(drops, spot => drops[spot] == 0)
  spots.map(spot => out[spot] + back[spot])
}

// How many patches are on the way out, by the shortest of the dampest routes.
fn steps_out(pool: Pool) -> List<Int> {
  weights = spots.map(spot => 1000 * drops_on(pool, spot) + 1)
  least_drops(weights, spot => spot == pool.star).map(weight => weight % 1000)
}

// The star likes 0 best, and it's none for what it won't eat.
fn rank(pool: Pool, spot: Spot) -> Int? {
  owner = try pool.bed[spot].owner
  match (owner.species, owner.age) {
    (:mussel, 10..=99) => 0
    (:mussel, 3..=9) => 1
    (:mussel, _) => 2
    (:acorn_barnacle | :goose_barnacle, _) => 3
    else => none
  }
}

fn moisture(pool: Pool) -> Int { [12, 10, 12, 13][pool.tide / 6 % 4] }

// A point is inside if a line from it to the right crosses the edge an odd number of times.
fn is_inside(point: Point, edge: Outline) -> Bool {
  var crossings = 0
  for points in edge {
    for i, from in points {
      to = points[(i + 1) % points.size]
      if (from.y > point.y) == (to.y > point.y) { continue }
      if from.toward(to, (point.y - from.y) / (to.y - from.y)).x > point.x { crossings += 1 }
    }
  }

  crossings % 2 == 1
}

fn expect_as_modeled(pool: Pool, pointed_at: [Spot]) {
  costs = trip_costs(pool)
  line = scene_of(pool).reach
  expect spots.filter(spot => is_inside(middle(spot), line))
    == spots.filter(spot => costs[spot] <= moisture(pool))

  for spot in pointed_at {
    expect pool.cost_to(spot) == costs[spot]
    is_food = pool.bed[spot].species() is some(:mussel | :acorn_barnacle | :goose_barnacle)
    said = words.closer_look(pool, spot)
    if is_food and costs[spot] > moisture(pool) {
      expect said.ends_with(
        "Too dry: the trip takes {costs[spot]} drops, and the star has {moisture(pool)}."
      )
    } else {
      expect not said.contains("Too dry")
    }
  }

  expect_reasons(pool, pointed_at)
}

// A meal that's in reach is told the first thing that sets it behind the star's choice.
fn expect_reasons(pool: Pool, pointed_at: [Spot]) {
  (costs, steps) = (trip_costs(pool), steps_out(pool))
  meals = spots.filter(spot => rank(pool, spot) is not none and costs[spot] <= moisture(pool))
  choice = meals.min_by(spot => (rank(pool, spot) else 0, costs[spot], steps[spot], spot))
  expect pool.plan()?.meal == choice
  chosen = choice else return

  // The nearest rivals are looked at too, since a drawn patch is seldom one.
  rivals =
    meals.filter(spot => rank(pool, spot) == rank(pool, chosen)).sorted_by(spot => costs[spot])
  for spot in pointed_at.filter(spot => meals.has(spot)) + rivals[..min(rivals.size, 4)] {
    reason: Text = if spot == chosen {
      "This is the star's next meal."
    } else if rank(pool, spot) != rank(pool, chosen) {
      "but so is a richer meal."
    } else if costs[spot] != costs[chosen] {
      "but as good a meal takes {costs[chosen]}."
    } else if steps[spot] != steps[chosen] {
      "that's fewer steps away."
    } else {
      "that comes first along the rows."
    }

    expect words.closer_look(pool, spot).ends_with(reason)
  }
}

type Step = shift(Stone, Spot) | pass_tide | pass_five_tides
type Steps = List<Step> where it.size <= 16

test "the reach is as modeled, however a pool is tended" (seed: Int, steps: Steps, spot: Spot) {
  var game = Game("Test", seed)
  for step in steps {
    match step {
      :shift(stone, place) => _ = game.shift_stone(stone, place)
      :pass_tide => game.pass_tides(1)
      :pass_five_tides => game.pass_tides(5)
    }
  }

  expect_as_modeled(game.pool, [spot])
}

// Drawn steps seldom make a nook. This has one by the water on 48, and far ones on 24 and 14.
fn game_with_nooks() -> Game {
  var game = Game("Test", 2)
  for stone, place in [48, 35, 11, 24, 1, 2] { _ = game.shift_stone(stone, place) }
  game
}

test "the reach is as modeled in every season, from the water and from a nook" {
  var game = game_with_nooks(), starts = Set<Text>()
  for tide in 0..24 {
    expect_as_modeled(game.pool, spots.filter(spot => spot % 6 == tide % 6))
    starts.add(if game.pool.ground(game.pool.star) == :nook { "nook" } else { "water" })
    game.pass_tides(1)
  }

  expect starts.size == 2
}

// The dashed line runs through the middle of a side. A point there or just beside it is on a dash.
fn shows_dashes(picture: Picture, ends: [Point]) -> Bool {
  [0.0, -5.0, 5.0, -10.0, 10.0].any(along => {
    share = 0.5 + along / ends[0].distance_to(ends[1])
    picture.color_at(ends[0].toward(ends[1], share)) == TestColor { r: 255, g: 253, b: 245, a: 255 }
  })
}

fn expect_dashed_line(tab: BrowserTab, pool: Pool) {
  picture = pool_picture(tab)
  is_in_reach = trip_costs(pool).map(cost => cost <= moisture(pool))
  trip = pool.plan() else panic("there are mussels in reach")
  var drawn = List<(Int, Int)>(), wanted = List<(Int, Int)>()
  for (a, b) in sides() {
    ends = corners(a).filter(corner => corners(b).has(corner)).map(corner => corner.point())

    // The stones, the star and the ring round its meal are drawn over the line.
    if pool.stones.places.any(place => ends.has(stone_point(place))) { continue }
    if [a, b].any(spot => spot == pool.star or spot == trip.meal) { continue }

    if shows_dashes(picture, ends) { drawn.push((a, b)) }
    if is_in_reach[a] != is_in_reach[b] { wanted.push((a, b)) }
  }

  expect drawn == wanted and wanted.size > 20
}

test "the dashed line on the canvas follows a stone that's being carried" with test_tabs {
  set_time_limit(120s)
  game = Game("Test", 2)
  tab = open_game(game, screen: sharp_screen)
  carry_stone(tab, 4, stone_point(48))
  expect_dashed_line(tab, game.pool.with_stone(1, 48))
}

test "the dashed line on the canvas is right in summer, among nooks" with test_tabs {
  set_time_limit(120s)
  tab = open_game(game_with_nooks(), screen: sharp_screen)
  tab.click("Next season")
  expect saved_game(tab).pool.season() == :summer
  expect_dashed_line(tab, saved_game(tab).pool)
}
