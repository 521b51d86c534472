// The panorama, read back against the journal that's behind it.
import json
import test_tabs { BrowserTab, css }
import ../art/layout { Point, middle }
import ../art/panorama { bead_point, count_point }
import ../rules/game { Game }
import ../rules/samples { after_two_moves }
import ../views/words
import ./helpers {
  color_at, open_game, open_page, panorama_picture, pass_season, pass_tide, sharp_screen, text_of,
}

with test_tabs

fn season_names(tab: BrowserTab) -> List<Text> { tab.texts(css(".season-names span")) }

test "the first meal opens the first gap, whose patch can be lit up" {
  tab = open_page()
  expect text_of(tab, ".story") == "No gaps yet. The star's first meal will open one."
  expect tab.count(css(".gap")) == 0 and tab.is_disabled("Earlier") and tab.is_disabled("Later")

  pass_tide(tab)
  elsewhere = color_at(tab, Point { x: 10.0, y: 200.0 })
  gap = color_at(tab, middle(44))
  tab.click("Gap of spring, year 1, tide 1")
  expect text_of(tab, ".story").starts_with("Opened on the low shore in spring, year 1, tide 1.")
  expect color_at(tab, Point { x: 10.0, y: 200.0 }).r < elsewhere.r - 60
  expect color_at(tab, middle(44)).g > gap.g - 30
}

test "a gap's story tells of the limpet's grazing, and goes on with the next newcomer" {
  tab = open_game(after_two_moves(6))
  tab.click("Gap of spring, year 1, tide 3")
  so_far = "Opened on the middle shore in spring, year 1, tide 3. Nori came after 1 tide. A limpet grazed it bare 3 tides later."
  expect text_of(tab, ".story") == "{so_far} It's still open."
  tab.click("Next low tide")
  expect text_of(tab, ".story") == "{so_far} Acorn barnacles came 1 tide later. It's still open."
}

test "the panorama keeps up with the present, and turns back a year at a time" {
  tab = open_page()
  for _ in 0..9 { pass_season(tab) }
  expect season_names(tab)
    == ["Autumn, year 2", "Winter, year 2", "Spring, year 3", "Summer, year 3"]
  tab.click("Earlier")
  expect season_names(tab)[0] == "Autumn, year 1"
  tab.click("Earlier")
  expect season_names(tab)[0] == "Spring, year 1" and tab.is_disabled("Earlier")
  for _ in 0..2 { tab.click("Later") }
  pass_season(tab)
  expect season_names(tab)[3] == "Autumn, year 3" and tab.is_disabled("Later")
}

test "each gap has its story and a bead for each newcomer, above the counts of its tide" {
  set_time_limit(120s)
  tab = open_page()
  for _ in 0..5 { pass_season(tab) }
  picture = panorama_picture(tab)
  var game = Game("", 2)
  game.pass_tides(30)

  shown = game.journal.gaps.filter(gap => gap.tide >= 12)
  expect tab.count(css(".gap")) == shown.size and shown.any(gap => gap.is_closed())
  for gap in shown {
    for index, arrival in gap.arrivals {
      // The side of a bead is dark for mussels, and pale for anyone else.
      bead = bead_point(gap.tide - 12, index, gap.arrivals.size)
      rim = picture.color_at(Point { x: bead.x - 15.0, y: bead.y + 15.0 })
      expect (rim.r > 165) == (arrival.species != :mussel)
    }

    tab.click("Gap of {words.date(gap.tide)}")
    expect text_of(tab, ".story") == words.story(gap, game.pool.bed[gap.spot].height)
  }

  for count in game.journal.counts[12..] {
    with_star = picture.color_at(count_point(count.tide - 12, count.with_star))
    starless = picture.color_at(count_point(count.tide - 12, count.starless))
    expect with_star.r > with_star.b + 80
    if count.starless != count.with_star { expect starless.b > 140 and starless.b > starless.r }
  }
}

test "the panorama has room for sixteen species, below the feet of the stalks" {
  journal = json.encode(Game("Test", 2).journal)
  saved = json.encode(Game("Test", 2))
  tab = open_page(
    screen: sharp_screen,
    saved: saved.replace(journal, journal.replace(`"with_star":6`, `"with_star":16`)),
    is_still: true,
  )
  top = panorama_picture(tab).color_at(count_point(0, 16))
  expect top.r > top.b + 80 and count_point(0, 16).y > bead_point(0, 0, 1).y + 80.0
}
