// On a phone, the warning of who's left uncovered has to be seen by someone about to pass the tide.
import test_tabs { BoundingBox, BrowserTab, css, wait }
import ./helpers { carry_by_finger, drag_by_finger, is_in_view, open_on_phone, scrolled, text_of }
import ./rules/samples { after_two_moves }

with test_tabs

const warning = "1 crab and 2 sponges are left uncovered."

fn expect_warning_in_view(tab: BrowserTab, wide: Int, tall: Int) {
  expect tab.texts(css(".uncovered")) == [warning] and scrolled(tab) == 0.0
  for target in [css(".uncovered"), css("#pool"), "Next low tide"] {
    expect (wide, tall, target, is_in_view(tab, target, wide, tall)) == (wide, tall, target, true)
  }
}

fn rock_and_buttons(tab: BrowserTab) -> List<BoundingBox> {
  tab.bounding_boxes(css("#pool, button"))
}

fn expect_nothing_covered(tab: BrowserTab) {
  needed = tab.bounding_boxes(css(".uncovered, .controls button, #pool, .arrangement, .caption"))
  for message in tab.bounding_boxes(css(".toast, .news, [role=tooltip]")) {
    expect needed.filter(box => box.overlaps(message)) == []
  }
}

test "the warning is in view while the stone is held and once it's down, and moves nothing" {
  set_time_limit(120s)
  (wide, tall) = each((320, 568), (390, 664), (667, 375), (844, 390))
  tab = open_on_phone(after_two_moves(9), wide, tall)
  before = rock_and_buttons(tab)
  carry_by_finger(tab, 35, 8)
  expect_warning_in_view(tab, wide, tall)
  expect rock_and_buttons(tab) == before
  tab.finger_up()
  expect_warning_in_view(tab, wide, tall)
  expect rock_and_buttons(tab) == before
  tab.tap("Undo")
  wait(500ms)
  expect text_of(tab, ".uncovered") == "" and rock_and_buttons(tab) == before
}

test "word of an opened nook and of remembered stones covers neither the warning nor a button" {
  tab = open_on_phone(after_two_moves(10), 320, 568)
  drag_by_finger(tab, 35, 8)
  nook = css(".toast", showing: "You opened the star's nook")
  wait(300ms)
  expect is_in_view(tab, nook, 320, 568)
  expect_nothing_covered(tab)
  for _ in 0..2 {
    tab.tap("Remember stones")
    wait(600ms)
    expect_nothing_covered(tab)
    expect_warning_in_view(tab, 320, 568)
  }

  expect tab.count(css(".toast")) == 3
}
