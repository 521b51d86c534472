// What How it works says.
import test_tabs { css }
import ../rules/season { Season }
import ./helpers { open_page }

with test_tabs

test "the help gives the star's figures" {
  tab = open_page()
  tab.click("How it works")
  expect tab.has_text(
    css(".costs"),
    "12 drops of moisture in spring and autumn, 10 in summer and 13 in winter",
  )
  expect tab.has_text(
    css(".costs"),
    "2 on the low shore, 5 on the middle shore and 6 on the high shore",
  )
  expect Season.autumn.moisture == Season.spring.moisture
  tab.click("Back to the pool")
  expect tab.count(css("dialog[open]")) == 0
}

test "the help gives the animals' figures" {
  tab = open_page()
  tab.click("How it works")
  for figure in [
    "there can be 16",
    "covered at the last 6 high tides",
    "when 10 of the pool's 12 patches are free of mussels, and stays while 8 are",
    "when red sponge holds 3 patches",
    "up to 3 steps a tide",
    "after 6 tides without a meal",
    "young for its first 3 tides",
  ] {
    expect tab.has_text(css(".help .animals"), figure)
  }
}

test "the help tells of remembering and returning the stones, and gives their keys" {
  tab = open_page()
  tab.click("How it works")
  for button in ["Remember stones", "Return stones"] {
    expect tab.has_text(css(".help .remembering"), button) and tab.has_text(css(".help dl"), button)
  }
}
