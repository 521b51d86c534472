// The warning of who's left uncovered: what it says, and that it's seen by someone about to pass
// the tide. After the two moves and nine tides, there are crabs at 35 and 48, and sponges on 35, 47
// and 48.
import random
import test_tabs { BoundingBox, BrowserTab, css, wait }
import ../art/layout { Point, middle, stone_point }
import ../rules/samples { after_moves, after_two_moves }
import ../views/words
import ./helpers {
  carry_by_finger, carry_stone, drag_by_finger, drag_stone, is_in_view, open_game, point_at,
  saved_game, scrolled, tap_at, text_of, touch_screen,
}

with test_tabs

fn warning(tab: BrowserTab) -> Text { text_of(tab, ".uncovered") }

test "the warning follows a held stone, and the forecast keeps its height" {
  tab = open_game(after_two_moves(9))
  tab.resize(each(1280, 320), 800)
  height = tab.bounding_box(css(".forecast")).height
  carry_stone(tab, 35, stone_point(8))
  expect warning(tab) == "1 crab and 2 sponges are left uncovered."
  expect tab.bounding_box(css(".forecast")).height == height
  point_at(tab, stone_point(34))
  expect warning(tab) == "1 crab and 1 sponge are left uncovered."

  // From the sky, it would go back where it was.
  point_at(tab, Point { x: 100.0, y: 30.0 })
  expect warning(tab) == ""
}

test "another stone or Undo ends the warning, and nobody is lost" {
  tab = open_game(after_two_moves(9))
  expect warning(tab) == ""
  drag_stone(tab, 35, 8)
  expect warning(tab) == "1 crab and 2 sponges are left uncovered."
  expect text_of(tab, ".census h2") == "12 species"
  if each(false, true) { tab.click("Undo") } else { drag_stone(tab, 14, 35) }
  expect warning(tab) == ""
  tab.click("Next low tide")
  pool = saved_game(tab).pool
  expect pool.tide == 10 and pool.animals.crabs == [35, 48]
  expect [35, 47, 48].all(spot => pool.bed[spot].species() == :sponge)
}

test "all that the forecast warned of is lost at the next tide" {
  tab = open_game(after_two_moves(9))
  drag_stone(tab, 35, 8)
  drag_stone(tab, 48, 4)
  expect warning(tab) == "2 crabs and 3 sponges are left uncovered."
  tab.click("Next low tide")
  expect warning(tab) == "" and text_of(tab, ".census h2") == "9 species"
}

test "the warning names only those that there are" {
  expect words.uncovered(after_two_moves(7).pool.with_stone(1, 4)) == "1 crab is left uncovered."
  expect words.uncovered(after_two_moves(5).pool.with_stone(2, 8)) == "1 sponge is left uncovered."
}

const one_stone_off = "1 crab and 2 sponges are left uncovered."

fn expect_warning_in_view(tab: BrowserTab, wide: Int, tall: Int) {
  expect tab.texts(css(".uncovered")) == [one_stone_off] and scrolled(tab) == 0.0
  for target in [css(".uncovered"), css("#pool"), "Next low tide"] {
    expect (wide, tall, target, is_in_view(tab, target, wide, tall)) == (wide, tall, target, true)
  }
}

fn rock_and_buttons(tab: BrowserTab) -> List<BoundingBox> {
  tab.bounding_boxes(css("#pool, button"))
}

fn expect_nothing_covered(tab: BrowserTab) {
  needed = tab.bounding_boxes(css(".uncovered, .controls button, #pool, .arrangement, .caption"))
  for message in tab.bounding_boxes(css(".toast, .news, [role=tooltip]")) {
    expect needed.filter(box => box.overlaps(message)) == []
  }
}

test "the warning is in view while the stone is held and once it's down, and moves nothing" {
  set_time_limit(120s)
  (wide, tall) = each((320, 568), (390, 664), (667, 375), (844, 390))
  tab = open_game(after_two_moves(9), screen: touch_screen(wide, tall))
  before = rock_and_buttons(tab)
  carry_by_finger(tab, 35, 8)
  expect_warning_in_view(tab, wide, tall)
  expect rock_and_buttons(tab) == before
  tab.finger_up()
  expect_warning_in_view(tab, wide, tall)
  expect rock_and_buttons(tab) == before
  tab.tap("Undo")
  wait(500ms)
  expect warning(tab) == "" and rock_and_buttons(tab) == before
}

test "word of an opened nook and of remembered stones covers neither the warning nor a button" {
  tab = open_game(after_two_moves(10), screen: touch_screen(320, 568))
  drag_by_finger(tab, 35, 8)
  nook = css(".toast", showing: "You opened the star's nook")
  wait(300ms)
  expect is_in_view(tab, nook, 320, 568)
  expect_nothing_covered(tab)
  for _ in 0..2 {
    tab.tap("Remember stones")
    wait(600ms)
    expect_nothing_covered(tab)
    expect_warning_in_view(tab, 320, 568)
  }

  expect tab.count(css(".toast")) == 3
}

test "the warning is in view on any phone, upright or sideways, whatever the pool is called" {
  set_time_limit(120s)
  game = after_moves(48, 35, 9, name: each("Otter Hollow", "W".repeat(24)))
  tab = open_game(game, screen: touch_screen(320, 568))
  drag_by_finger(tab, 35, 8)
  var dice = random.new(3)
  for _ in 0..8 {
    upright = (320 + dice.below(111), 568 + dice.below(100))
    for (wide, tall) in [upright, (667 + dice.below(266), 375 + dice.below(56))] {
      tab.resize(wide, tall)
      expect_warning_in_view(tab, wide, tall)
    }
  }
}

test "whatever the caption and the warning say, they're in view and move nothing" {
  set_time_limit(120s)
  (wide, tall) = each((320, 568), (430, 739), (667, 375), (932, 430))
  tab = open_game(after_two_moves(9), screen: touch_screen(wide, tall))
  before = rock_and_buttons(tab)
  drag_by_finger(tab, 48, 4)
  tap_at(tab, middle(35))
  var dice = random.new(wide)
  for is_holding in [true, false] {
    drawn = List.filled_by(3, _ => middle(dice.below(117)))
    for point in drawn + [Point { x: 9.0, y: 99.0 }, middle(35), middle(48), stone_point(8)] {
      expect rock_and_buttons(tab) == before
      for target in [css(".caption"), css(".uncovered")] {
        expect is_in_view(tab, target, wide, tall) and not tab.overflows_horizontally(target)
      }

      point_at(tab, point)
    }

    if is_holding { tap_at(tab, stone_point(8)) }
  }

  expect warning(tab) == "2 crabs and 3 sponges are left uncovered."
}

test "however a phone's page is scrolled, no passing message covers what the player needs" {
  set_time_limit(120s)
  (wide, tall) = each((320, 568), (390, 664), (667, 375), (844, 390))
  tab = open_game(after_two_moves(0), screen: touch_screen(wide, tall))
  tab.press("s")
  drag_by_finger(tab, 35, 8)
  drag_by_finger(tab, 14, 8)
  for _ in 0..3 { tab.press("k") }
  wait(500ms)
  expect tab.count(css(".toast")) == 3 and tab.count(css(".news")) == 1
  for _ in 0..7 {
    expect_nothing_covered(tab)
    tab.scroll_by(css("html"), 0.0, 70.0)
    wait(200ms)
  }
}
