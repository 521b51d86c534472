// On a phone the panorama is wider than its frame, and scrolls sideways in it.
import random
import test_tabs { BrowserTab, css, wait }
import ../rules/samples { untouched }
import ../views/words
import ./helpers {
  Screen, date, drag_stone, open_game, open_page, pass_season, scrolled, tides_passed,
}

with test_tabs

const narrow_screen = Screen { wide: 390 }

fn is_in_frame(tab: BrowserTab, target: Str) -> Bool {
  (frame, box) = (tab.bounding_box(css(".scroller")), tab.bounding_box(target))
  frame.x <= box.x and box.x + box.width <= frame.x + frame.width
}

// The panorama has a column for each of a year's tides, which are counted from 0.
fn column(index: Int) -> Text { css(".gaps > :nth-child({index + 1})") }

test "after seven seasons a phone shows the present and the last gap, and a new pool its spring" {
  set_time_limit(120s)
  tab = open_page(screen: narrow_screen)
  for _ in 0..7 { pass_season(tab) }
  for _ in 0..2 {
    wait(400ms)
    expect date(tab) == "Winter, year 2. Low tide 1 of 6"
    expect is_in_frame(tab, column(18)) and is_in_frame(tab, "Gap of autumn, year 2, tide 6")
    expect scrolled(tab) == 0.0
    tab.reload()
  }

  tab.click("New pool")
  tab.click("Adopt it")
  wait(400ms)
  expect is_in_frame(tab, css(".season-names span", text: "Spring, year 1"))
}

// The seasons that the panorama has, and how far it's scrolled.
fn part_shown(tab: BrowserTab) -> (List<Text>, F64) {
  (tab.texts(css(".season-names span")), tab.bounding_box(css(".panorama")).x)
}

fn expect_present_in_frame(tab: BrowserTab) {
  now = tides_passed(tab)
  for tide in max(now - 1, 0)..=now {
    season = part_shown(tab).0.find(words.season_and_year(tide)) else panic("{tide} isn't drawn")
    expect (tide, is_in_frame(tab, column(season * 6 + tide % 6))) == (tide, true)
  }
}

test "a panorama that's turned back stays put as a tide passes, until Later brings the present" {
  tab = open_game(untouched(42), screen: narrow_screen)
  tab.click("Earlier")
  before = part_shown(tab)
  tab.press("n")
  wait(200ms)
  expect part_shown(tab) == before and before.0[0] == "Spring, year 1"
  tab.click("Later")
  wait(200ms)
  expect date(tab) == "Winter, year 2. Low tide 2 of 6" and is_in_frame(tab, column(19))
}

type Step = tide | season | swipe | earlier | later | reload

// Takes a step, and expects that the page hasn't moved for it.
fn take_step(tab: BrowserTab, step: Step, swipe: F64) {
  tab.hover(css(".scroller"))
  top = scrolled(tab)
  match step {
    :tide => tab.press("n")
    :season => tab.press("s")
    :swipe => tab.scroll_by(css(".scroller"), swipe, 0.0)
    :earlier => tab.click("Earlier")
    :later => tab.click("Later")
    :reload => tab.reload()
  }

  wait(400ms)
  if step != :reload { expect (step, scrolled(tab)) == (step, top) }
}

test "the panorama goes to the present just when it should, and otherwise stays where it is" {
  set_time_limit(120s)
  (start, wide) = each((0, 320), (40, 390), (100, 700))
  tab = open_game(untouched(start), screen: Screen { wide })
  var dice = random.new(start)
  expect_present_in_frame(tab)
  for _ in 0..40 {
    step = Step.all[dice.below(Step.all.size)]
    was_turned_back = tab.is_enabled("Later")
    if step == :later and not was_turned_back { continue }
    if step == :earlier and tab.is_disabled("Earlier") { continue }
    (seasons, offset) = part_shown(tab)
    take_step(tab, step, dice.float() * 1200.0 - 600.0)
    match step {
      :tide | :season if was_turned_back => expect part_shown(tab) == (seasons, offset)
      :later if tab.is_enabled("Later") => expect part_shown(tab).1 == offset
      :tide | :season | :later | :reload => expect_present_in_frame(tab)
      :earlier => expect part_shown(tab).1 == offset
      :swipe => {}
    }
  }
}

test "nothing else takes the panorama from where the player scrolled it" {
  tab = open_game(untouched(42), screen: narrow_screen)
  tab.scroll_by(css(".scroller"), -900.0, 0.0)
  wait(400ms)
  before = part_shown(tab)
  expect is_in_frame(tab, column(0))
  tab.click("Gap of spring, year 2, tide 2")
  drag_stone(tab, 4, 48)
  for button in ["Undo", "Without the star", "Your pool"] { tab.click(button) }
  wait(2s)
  expect part_shown(tab) == before
}

test "a panorama that's turned back stays put, even as the journal forgets its first tides" {
  set_time_limit(120s)
  tab = open_game(untouched(240), screen: narrow_screen)
  while tab.is_enabled("Earlier") { tab.click("Earlier") }
  before = part_shown(tab)
  tab.press("n")
  wait(200ms)
  expect part_shown(tab) == before and before.0[0] == "Spring, year 1"
}
