import test_tabs
import ./support/driving { open_sample }

with test_tabs

test "random use never breaks the page" {
  set_time_limit(180s)
  tab = open_sample(:toast)
  tab.run_random_steps(40)
}
