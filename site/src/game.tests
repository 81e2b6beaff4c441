// Tabs share one saved round, which may change between the player's seeing it and their move.
import json
import test_tabs { css, open_tab }
import ./samples { fire_at, open_round, round_of, solved_round }

with test_tabs

const entries = css(".notebook tr:has(.seen)")

test "agreeing to leave one plate doesn't throw away the next" {
  tab = open_round(solved_round(2))
  tab.click("New plate")

  other = open_tab("/")
  other.click("Dinner plate")
  other.click("Leave it")
  fire_at(other, 17)

  tab.click("Leave it")
  expect other.count(entries) == 1 and tab.count(entries) == 1
}

test "watching a burst again in a tab that slept costs the next plate nothing" {
  tab = open_round(solved_round(2))
  next = Progress { round: round_of(:tea, 31, [2, 4, 7]) }
  tab.store(:local, "progress", json.encode(next), is_heard: false)
  tab.click("Watch 20 again")
  expect tab.texts(css(".brake strong")) == ["0 bursts"]
}
