import test_tabs { css }
import ../helpers { heading, open_game }

with test_tabs

test "taking the next step turns back to the rainbow's leaf" {
  tab = open_game()
  tab.click("Chronicle")
  expect tab.has_text(css(".leaf"), "Nothing has happened")
  tab.click("Let it shine")
  expect heading(tab) == "Gran set off after the gold"
}
