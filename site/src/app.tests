import test_tabs
import ./samples { open_round, solved_round }

test "random steps never break the page" with test_tabs {
  set_time_limit(3m)

  tab = open_round(solved_round(2))
  tab.set_frame_rate(2)
  tab.run_random_steps(60)
}
