// Storage that's full or erased. damage.tests and older_saves.tests have the saves that aren't new
// and sound, and test/killed.mjs kills the browser.
import test_tabs { css, open_tab }
import ./samples { solved_round }
import ./steps { entries, fire_at, open_round, put_save, stop_wheel }

with test_tabs

test "the game goes on when nothing can be saved" {
  tab = open_tab("/")
  tab.set_storage_full(true)
  tab.click("Play")
  for rate in [20, 21] { fire_at(tab, rate) }
  expect tab.count(entries) == 2
}

test "a cabinet that's erased from the browser doesn't come back" {
  tab = open_round(solved_round(2))
  stop_wheel(tab)
  tab.reload()
  tab.click("Cabinet")
  put_save(tab, none)
  expect tab.texts(css(".totals")) == ["0 plates, 0 stars, 0 seals"]
}
