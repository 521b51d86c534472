// The page as a whole. Each of its subjects has a file in tests/.
import test_tabs
import ./tests/helpers { open_page }

with test_tabs

test "nothing breaks under random clicks, keys and reloads" {
  set_time_limit(120s)
  open_page().run_random_steps(60)
}
