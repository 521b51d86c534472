import test_tabs { css, open_tab, wait }

test "the pool is drawn as water below dry rock, with the star in it" with test_tabs {
  tab = open_tab("/")
  wait(100ms)
  water = tab.color_at(css("#pool"), 540.0, 470.0)
  rock = tab.color_at(css("#pool"), 10.0, 200.0)
  expect water.b > water.r + 40 and rock.r > rock.b
  star = tab.color_at(css("#pool"), 580.0, 526.0)
  expect star.r > 230 and star.r > star.b
}
