import test_tabs { css }
import ./samples { answered, fired, round_of, solved_round }
import ./steps { open_round, stop_wheel }

test "random steps never break the page" with test_tabs {
  set_time_limit(3m)

  tab = open_round(solved_round(2))
  tab.set_frame_rate(2)
  tab.run_random_steps(60)
}

test "no screen has to be scrolled sideways, at the narrowest width of each layout" with test_tabs {
  set_time_limit(4m)

  // Each of these five bands crawls backward at some rate, which is the longest word.
  ordinary = round_of(:charger, 41, [2, 3, 5, 6, 8])
  round = each(ordinary, Round(puzzle.deal(:charger, 1, kind: :appraisal)))
  tab = open_round(answered(fired(round, round.puzzle.rates()), 41, [2, 3, 5, 6, 8]))
  tab.set_frame_rate(4)
  var too_wide = List<Text>()
  for button in ["Play", "Stop the wheel", "Cabinet", "The trick"] {
    if button == "Stop the wheel" { stop_wheel(tab) } else { tab.click(button) }
    for width in [320, 360, 384, 576, 896, 1088, 1200] {
      tab.resize(width, 700)
      if tab.overflows_horizontally(css("html, .segmented, :has(> table)")) {
        too_wide.push("{button} at {width}")
      }
    }
  }

  expect too_wide == []
}
