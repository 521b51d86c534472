// Where the rock and the buttons are in each window, and how a finger scrolls past them.
import random
import test_tabs { BrowserTab, css, wait }
import ../rules/game { Game }
import ../rules/grid { Spot }
import ../rules/samples { after_two_moves, untouched }
import ./helpers {
  Screen, date, drag_by_finger, drag_stone, is_in_view, open_game, open_page, pass_season,
  saved_game, scrolled, shows_star, touch_screen, wait_out_playback,
}

with test_tabs

test "the page fits a phone" {
  tab = open_page()
  tab.resize(360, 740)
  pass_season(tab)
  expect not tab.overflows_horizontally(css("html"))
  expect shows_star(tab, star_after(6))
}

fn star_after(tides: Int) -> Spot {
  var game = Game("", 2)
  game.pass_tides(tides)
  game.pool.star
}

test "the tide's buttons hold their words on a narrow touch screen" {
  tab = open_page(screen: touch_screen(320, 640))
  for wide in [320, 344, 360, 375, 385, 390] {
    tab.resize(wide, 640)
    (season, tide) = (tab.bounding_box("Next season"), tab.bounding_box(css(".tide")))
    expect season.y == tide.y and season.height == tide.height and tide.height >= 44.0
    for target in ["Next season", css(".tide"), css(".controls"), css("html")] {
      expect (wide, target, tab.overflows_horizontally(target)) == (wide, target, false)
    }
  }
}

test "the stones' buttons hold their words, and cover nothing, in any window" {
  set_time_limit(120s)
  is_touch = each(false, true)
  tab = open_page(screen: Screen { is_touch })
  for wide in [320, 360, 385, 640, 641, 725, 840, 897, 1100, 1280] {
    tab.resize(wide, 800)
    rock = tab.bounding_box(css("#pool"))
    for button in ["Remember stones", "Return stones"] {
      box = tab.bounding_box(button)
      expect box.x + box.width < rock.x + rock.width and box.y < rock.y + rock.height + 70.0
      expect not is_touch or min(box.width, box.height) >= 44.0
      for other in ["#pool", ".heights", ".twin-switch", ".controls"] {
        expect (wide, other, box.overlaps(tab.bounding_box(css(other)))) == (wide, other, false)
      }
    }

    for target in [
      "Remember stones",
      "Return stones",
      css(".twin-switch"),
      css(".strip"),
      css("html"),
    ] {
      expect (wide, target, tab.overflows_horizontally(target)) == (wide, target, false)
    }
  }
}

fn expect_ready_to_play(tab: BrowserTab, wide: Int, tall: Int) {
  for target in [css("#pool"), css(".caption"), "Undo", "Next season", "Next low tide"] {
    expect (wide, tall, target, is_in_view(tab, target, wide, tall)) == (wide, tall, target, true)
  }

  expect tab.bounding_box(css("#pool")).width >= 300.0 and scrolled(tab) == 0.0
}

// Slides a finger down from a point of the window, or up if `distance` is negative.
fn swipe(tab: BrowserTab, x: F64, y: F64, distance: F64) {
  top = scrolled(tab)
  tab.finger_down(css("html"), x, top + y)
  tab.finger_move(css("html"), x, top + y + distance)
  tab.finger_up()
  wait(500ms)
}

test "a sideways phone plays a tide with no scrolling, and swipes reach the rest of the page" {
  set_time_limit(120s)
  (wide, tall) = each((667, 375), (844, 390), (932, 430))
  tab = open_game(untouched(0), screen: touch_screen(wide, tall))
  tab.set_reduced_motion(false)
  expect_ready_to_play(tab, wide, tall)
  drag_by_finger(tab, 4, 48)
  drag_by_finger(tab, 8, 35)
  tab.tap("Next low tide")
  expect is_in_view(tab, "Skip ahead", wide, tall)
  expect_ready_to_play(tab, wide, tall)
  wait_out_playback(tab)
  expect_ready_to_play(tab, wide, tall)

  x = F64(wide) * 0.8
  for part in [".forecast .plan", ".census h2", ".season-names span:first-child"] {
    for _ in 0..8 {
      if not is_in_view(tab, css(part), wide, tall) { swipe(tab, x, 300.0, -200.0) }
    }

    expect (part, is_in_view(tab, css(part), wide, tall)) == (part, true)
  }

  for _ in 0..8 {
    if scrolled(tab) > 0.0 { swipe(tab, x, 60.0, 300.0) }
  }

  played = saved_game(tab)
  tab.resize(tall, wide)
  wait(500ms)
  tab.resize(wide, tall)
  expect_ready_to_play(tab, wide, tall)
  expect saved_game(tab) == played and played.pool.stones.places == [14, 48, 35, 23, 39, 51]
  expect date(tab) == "Spring, year 1. Low tide 2 of 6"
}

test "every sideways phone opens ready to play, whatever the pool is called" {
  set_time_limit(120s)
  tab = open_game(Game(each("Otter Hollow", "W".repeat(24)), 2), screen: touch_screen(667, 375))
  var dice = random.new(1)
  between = List.filled_by(12, _ => (667 + dice.below(266), 375 + dice.below(56)))
  for (wide, tall) in between + [(667, 375), (667, 430), (932, 375), (932, 430)] {
    tab.resize(wide, tall)
    expect_ready_to_play(tab, wide, tall)
    expect not tab.overflows_horizontally(css("html"))
  }
}

test "a sideways phone is ready to play under the word that its save couldn't be read" {
  (wide, tall) = each((667, 375), (932, 375))
  tab = open_game(untouched(0), screen: touch_screen(wide, tall))
  tab.store(:local, "pool", "mine")
  tab.reload()
  expect is_in_view(tab, css(".alert"), wide, tall)
  expect_ready_to_play(tab, wide, tall)
}

test "the rock leaves a quarter of any touch screen to swipe on" {
  set_time_limit(120s)
  tab = open_game(untouched(0), screen: touch_screen(667, 375))
  var dice = random.new(2)
  for _ in 0..60 {
    (wide, tall) = (320 + dice.below(900), 320 + dice.below(600))
    tab.resize(wide, tall)
    rock = tab.bounding_box(css("#pool"))
    share = rock.width * min(rock.height, F64(tall)) / F64(wide * tall)
    expect (wide, tall, share <= 0.75) == (wide, tall, true)
  }
}

test "however the page is scrolled, a swipe scrolls it from anywhere but the rock" {
  set_time_limit(120s)
  tab = open_game(untouched(0), screen: touch_screen(844, 390))
  for top in [0.0, 140.0, 500.0, 900.0] {
    for (x, y) in [(200.0, 200.0), (620.0, 130.0), (620.0, 260.0), (780.0, 190.0)] {
      tab.scroll_by(css("html"), 0.0, top - scrolled(tab))
      wait(500ms)
      (before, rock) = (scrolled(tab), tab.bounding_box(css("#pool")))
      if rock.overlaps(test_tabs.BoundingBox { x, y, width: 1.0, height: 1.0 }) {
        expect x < 422.0
        continue
      }

      swipe(tab, x, y, if top > 0.0 { 100.0 } else { -100.0 })
      expect (top, x, y, scrolled(tab) != before) == (top, x, y, true)
    }
  }
}

test "on each side of a layout's edge, the rock has its width and the warning its one place" {
  set_time_limit(120s)
  tab = open_game(after_two_moves(9))
  drag_stone(tab, 35, 8)
  for (wide, tall, rock_width, holder) in [
    (640, 800, 622.0, ".controls"),
    (992, 544, 670.0, ".controls"),
    (641, 800, 607.0, ".forecast"),
    (896, 800, 862.0, ".forecast"),
    (897, 800, 511.0, ".forecast"),
    (993, 544, 606.0, ".forecast"),
    (992, 545, 606.0, ".forecast"),
  ] {
    tab.resize(wide, tall)
    expect (wide, tall, tab.bounding_box(css("#pool")).width.round()) == (wide, tall, rock_width)
    expect tab.texts(css(".uncovered")) == ["1 crab and 2 sponges are left uncovered."]
    expect (wide, tall, tab.is_visible(css("{holder} .uncovered"))) == (wide, tall, true)
  }
}
