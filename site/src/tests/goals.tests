// The goals, reached by doing what their hints say.
import test_tabs { BrowserTab, css, wait }
import ./helpers {
  drag_stone, is_in_view, make_two_moves, open_page, pass_season, pass_tide, text_of,
}

with test_tabs

fn news(tab: BrowserTab) -> List<Text> { tab.texts(css(".news li")) }

test "a goal is ticked off when it's met, stays so, and is announced once" {
  tab = open_page()
  expect text_of(tab, ".notebook p").starts_with("Open a gap.") and tab.is_visible("0 of 10 done")
  pass_tide(tab)
  expect news(tab) == ["Done: Open a gap."]
  expect text_of(tab, ".notebook p").starts_with("Open a gap on the middle shore.")

  make_two_moves(tab)
  pass_tide(tab)
  drag_stone(tab, 35, 8)
  tab.reload()
  expect news(tab) == []
  tab.click("3 of 10 done")
  expect tab.texts(css(".met strong"))
    == ["Open a gap", "Open a gap on the middle shore", "Rest the star in a nook"]
}

// Each goal has one line, and the news covers nothing that the player needs next.
fn expect_news_in_its_place(tab: BrowserTab) {
  lines = tab.bounding_boxes(css(".news li"))
  for i, line in lines {
    expect line.height < 28.0 and (i == 0 or line.y >= lines[i - 1].y + lines[i - 1].height)
  }

  card = tab.bounding_box(css(".news"))
  for needed in [".notebook", "#pool", ".controls"] {
    expect (needed, card.overlaps(tab.bounding_box(css(needed)))) == (needed, false)
  }
}

test "over three seasons each goal is announced on its own line, with the next hint in sight" {
  set_time_limit(120s)
  is_skipped = each(false, true)
  tab = open_page()
  make_two_moves(tab)
  tab.set_frame_rate(3)
  var announced = Set<Text>()
  for _ in 0..3 {
    tab.click("Next season")
    if is_skipped { tab.click("Skip ahead") }
    loop {
      for line in news(tab) { announced.add(line) }
      if not news(tab).is_empty() {
        expect_news_in_its_place(tab)
        expect [".news", ".notebook p"].all(part => is_in_view(tab, css(part), 1280, 800))
      }

      if not tab.is_visible("Skip ahead") { break }
      wait(1s)
    }
  }

  tab.click("5 of 10 done")
  expect announced == Set.of(tab.texts(css(".met strong")).map(title => "Done: {title}."))
}

test "the news is in sight and in nothing's way in any window, however the page is scrolled" {
  set_time_limit(120s)
  (wide, tall) = each((320, 640), (390, 800), (768, 1024), (1000, 700), (1600, 1000))
  tab = open_page()
  make_two_moves(tab)
  tab.resize(wide, tall)
  pass_season(tab)
  expect news(tab).size >= 3 and is_in_view(tab, css(".news"), wide, tall)
  for _ in 0..5 {
    expect_news_in_its_place(tab)
    tab.scroll_by(css("html"), 0.0, 250.0)
    wait(200ms)
  }
}

test "the news goes five seconds after the last goal, unless it's being pointed at" {
  tab = open_page()
  pass_tide(tab)
  wait(3s)
  drag_stone(tab, 4, 48)
  pass_tide(tab)
  wait(4s)
  expect news(tab) == ["Done: Open a gap.", "Done: Open a gap on the middle shore."]
  tab.hover(css(".news"))
  wait(6s)
  expect news(tab).size == 2
  tab.hover("Next low tide")
  wait(6s)
  expect news(tab) == []
}

test "the news can be dismissed, and doesn't follow the keeper to a new pool" {
  tab = open_page()
  pass_tide(tab)
  expect news(tab).size == 1
  for button in each(["Dismiss"][..], ["New pool", "Adopt it"][..]) { tab.click(button) }
  expect news(tab) == []
}
