// The panorama, read back against the journal that's behind it.
import json
import random
import test_tabs { BrowserTab, css, wait }
import ../art/layout { Point, middle }
import ../art/panorama { bead_point, count_point }
import ../rules/game { Game }
import ../rules/journal { Arrival, Gap, Journal }
import ../rules/samples { after_two_moves, untouched }
import ../rules/species { Species }
import ../views/words
import ./colors { species_at }
import ./helpers {
  Screen, color_at, date, drag_stone, open_game, open_page, panorama_picture, pass_season,
  pass_tide, saved_game, scrolled, sharp_screen, swapped, text_of, tides_passed,
}

with test_tabs

fn season_names(tab: BrowserTab) -> List<Text> { tab.texts(css(".season-names span")) }

test "the first meal opens the first gap, whose patch can be lit up" {
  tab = open_page()
  expect text_of(tab, ".story") == "No gaps yet. The star's first meal will open one."
  expect tab.count(css(".gap")) == 0 and tab.is_disabled("Earlier") and tab.is_disabled("Later")

  pass_tide(tab)
  elsewhere = color_at(tab, Point { x: 10.0, y: 200.0 })
  gap = color_at(tab, middle(44))
  tab.click("Gap of spring, year 1, tide 1")
  expect text_of(tab, ".story").starts_with("Opened on the low shore in spring, year 1, tide 1.")
  expect color_at(tab, Point { x: 10.0, y: 200.0 }).r < elsewhere.r - 60
  expect color_at(tab, middle(44)).g > gap.g - 30
}

test "a gap's story tells of the limpet's grazing, and goes on with the next newcomer" {
  tab = open_game(after_two_moves(6))
  tab.click("Gap of spring, year 1, tide 3")
  so_far = "Opened on the middle shore in spring, year 1, tide 3. Nori came after 1 tide. A limpet grazed it bare 3 tides later."
  expect text_of(tab, ".story") == "{so_far} It's still open."
  tab.click("Next low tide")
  expect text_of(tab, ".story") == "{so_far} Acorn barnacles came 1 tide later. It's still open."
}

test "the panorama keeps up with the present, and turns back a year at a time" {
  tab = open_page()
  for _ in 0..9 { pass_season(tab) }
  expect season_names(tab)
    == ["Autumn, year 2", "Winter, year 2", "Spring, year 3", "Summer, year 3"]
  tab.click("Earlier")
  expect season_names(tab)[0] == "Autumn, year 1"
  tab.click("Earlier")
  expect season_names(tab)[0] == "Spring, year 1" and tab.is_disabled("Earlier")
  for _ in 0..2 { tab.click("Later") }
  pass_season(tab)
  expect season_names(tab)[3] == "Autumn, year 3" and tab.is_disabled("Later")
}

test "each gap has its story and a bead for each newcomer, above the counts of its tide" {
  set_time_limit(120s)
  tab = open_page()
  for _ in 0..5 { pass_season(tab) }
  picture = panorama_picture(tab)
  var game = Game("", 2)
  game.pass_tides(30)

  shown = game.journal.gaps.filter(gap => gap.tide >= 12)
  expect tab.count(css(".gap")) == shown.size and shown.any(gap => gap.is_closed())
  for gap in shown {
    for index, arrival in gap.arrivals {
      // The side of a bead is dark for mussels, and pale for anyone else.
      bead = bead_point(gap.tide - 12, index, gap.arrivals.size)
      rim = picture.color_at(Point { x: bead.x - 15.0, y: bead.y + 15.0 })
      expect (rim.r > 165) == (arrival.species != :mussel)
    }

    tab.click("Gap of {words.date(gap.tide)}")
    expect text_of(tab, ".story") == words.story(gap, game.pool.bed[gap.spot].height)
  }

  for count in game.journal.counts[12..] {
    with_star = picture.color_at(count_point(count.tide - 12, count.with_star))
    starless = picture.color_at(count_point(count.tide - 12, count.starless))
    expect with_star.r > with_star.b + 80
    if count.starless != count.with_star { expect starless.b > 140 and starless.b > starless.r }
  }
}

test "the panorama has room for sixteen species, below the feet of the stalks" {
  journal = json.encode(Game("Test", 2).journal)
  saved = json.encode(Game("Test", 2))
  tab = open_page(
    screen: sharp_screen,
    saved: saved.replace(journal, journal.replace(`"with_star":6`, `"with_star":16`)),
    is_still: true,
  )
  top = panorama_picture(tab).color_at(count_point(0, 16))
  expect top.r > top.b + 80 and count_point(0, 16).y > bead_point(0, 0, 1).y + 80.0
}

fn expect_beads(tab: BrowserTab, gaps: [Gap], first_tide: Int) {
  picture = panorama_picture(tab)
  for gap in gaps {
    count = gap.arrivals.size
    beads = List.filled_by(
      count,
      i => species_at(picture, bead_point(gap.tide - first_tide, i, count), 16.0),
    )
    expect beads == gap.arrivals.map(arrival => some(arrival.species))
  }
}

test "every species has a bead of its own" {
  set_time_limit(120s)
  var game = Game("Test", 2)
  game.pass_tides(12)
  gaps = List.filled_by(9, tide => {
    Gap {
      tide,
      spot: tide,
      arrivals: Species.all[tide..tide + 3].map(species => Arrival { species, tide: 12 }),
    }
  })

  saved =
    swapped(json.encode(game), "journal", json.encode(game.journal), json.encode(Journal { gaps }))
  tab = open_page(screen: sharp_screen, saved: saved, is_still: true)
  expect_beads(tab, gaps, 0)
}

test "each gap's beads are its newcomers in order, after a season passes and a year back" {
  set_time_limit(120s)
  var game = Game("Test", 2)
  game.pass_tides(36)
  tab = open_game(game, screen: sharp_screen)
  tab.click("Next season")
  gaps = saved_game(tab).journal.gaps
  expect gaps.size == 42 and gaps.any(gap => gap.arrivals.size >= 4)
  expect_beads(tab, gaps[24..], 24)
  tab.click("Earlier")
  expect_beads(tab, gaps[..24], 0)
}

// In this window the panorama is wider than its frame, and scrolls sideways in it.
const narrow_screen = Screen { wide: 390 }

fn is_in_frame(tab: BrowserTab, target: Str) -> Bool {
  (frame, box) = (tab.bounding_box(css(".scroller")), tab.bounding_box(target))
  frame.x <= box.x and box.x + box.width <= frame.x + frame.width
}

// The panorama has a column for each of a year's tides, which are counted from 0.
fn column(index: Int) -> Text { css(".gaps > :nth-child({index + 1})") }

test "after seven seasons a phone shows the present and the last gap, and a new pool its spring" {
  set_time_limit(120s)
  tab = open_page(screen: narrow_screen)
  for _ in 0..7 { pass_season(tab) }
  for _ in 0..2 {
    wait(400ms)
    expect date(tab) == "Winter, year 2. Low tide 1 of 6"
    expect is_in_frame(tab, column(18)) and is_in_frame(tab, "Gap of autumn, year 2, tide 6")
    expect scrolled(tab) == 0.0
    tab.reload()
  }

  tab.click("New pool")
  tab.click("Adopt it")
  wait(400ms)
  expect is_in_frame(tab, css(".season-names span", text: "Spring, year 1"))
}

// The seasons that the panorama has, and how far it's scrolled.
fn part_shown(tab: BrowserTab) -> (List<Text>, F64) {
  (season_names(tab), tab.bounding_box(css(".panorama")).x)
}

fn expect_present_in_frame(tab: BrowserTab) {
  now = tides_passed(tab)
  for tide in max(now - 1, 0)..=now {
    season = part_shown(tab).0.find(words.season_and_year(tide)) else panic("{tide} isn't drawn")
    expect (tide, is_in_frame(tab, column(season * 6 + tide % 6))) == (tide, true)
  }
}

test "a panorama that's turned back stays put as a tide passes, until Later brings the present" {
  tab = open_game(untouched(42), screen: narrow_screen)
  tab.click("Earlier")
  before = part_shown(tab)
  tab.press("n")
  wait(200ms)
  expect part_shown(tab) == before and before.0[0] == "Spring, year 1"
  tab.click("Later")
  wait(200ms)
  expect date(tab) == "Winter, year 2. Low tide 2 of 6" and is_in_frame(tab, column(19))
}

type Step = tide | season | swipe | earlier | later | reload

// Takes a step, and expects that the page hasn't moved for it.
fn take_step(tab: BrowserTab, step: Step, swipe: F64) {
  tab.hover(css(".scroller"))
  top = scrolled(tab)
  match step {
    :tide => tab.press("n")
    :season => tab.press("s")
    :swipe => tab.scroll_by(css(".scroller"), swipe, 0.0)
    :earlier => tab.click("Earlier")
    :later => tab.click("Later")
    :reload => tab.reload()
  }

  wait(400ms)
  if step != :reload { expect (step, scrolled(tab)) == (step, top) }
}

test "the panorama goes to the present just when it should, and otherwise stays where it is" {
  set_time_limit(120s)
  (start, wide) = each((0, 320), (40, 390), (100, 700))
  tab = open_game(untouched(start), screen: Screen { wide })
  var dice = random.new(start)
  expect_present_in_frame(tab)
  for _ in 0..40 {
    step = Step.all[dice.below(Step.all.size)]
    was_turned_back = tab.is_enabled("Later")
    if step == :later and not was_turned_back { continue }
    if step == :earlier and tab.is_disabled("Earlier") { continue }
    (seasons, offset) = part_shown(tab)
    take_step(tab, step, dice.float() * 1200.0 - 600.0)
    match step {
      :tide | :season if was_turned_back => expect part_shown(tab) == (seasons, offset)
      :later if tab.is_enabled("Later") => expect part_shown(tab).1 == offset
      :tide | :season | :later | :reload => expect_present_in_frame(tab)
      :earlier => expect part_shown(tab).1 == offset
      :swipe => {}
    }
  }
}

test "nothing else takes the panorama from where the player scrolled it" {
  tab = open_game(untouched(42), screen: narrow_screen)
  tab.scroll_by(css(".scroller"), -900.0, 0.0)
  wait(400ms)
  before = part_shown(tab)
  expect is_in_frame(tab, column(0))
  tab.click("Gap of spring, year 2, tide 2")
  drag_stone(tab, 4, 48)
  for button in ["Undo", "Without the star", "Your pool"] { tab.click(button) }
  wait(2s)
  expect part_shown(tab) == before
}

test "a panorama that's turned back stays put, even as the journal forgets its first tides" {
  set_time_limit(120s)
  tab = open_game(untouched(240), screen: narrow_screen)
  while tab.is_enabled("Earlier") { tab.click("Earlier") }
  before = part_shown(tab)
  tab.press("n")
  wait(200ms)
  expect part_shown(tab) == before and before.0[0] == "Spring, year 1"
}
