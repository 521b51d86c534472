import test_tabs { css, open_tab, wait }

test "the pool is drawn as water, below dry rock" with test_tabs {
  tab = open_tab("/")
  wait(100ms)
  water = tab.color_at(css("#pool"), 580.0, 530.0)
  rock = tab.color_at(css("#pool"), 10.0, 200.0)
  expect water.b > water.r + 40 and rock.r > rock.b
}
