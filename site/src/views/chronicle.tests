import test_tabs { css }
import ../helpers { open_game, play }
import ../rules/helpers as games { soak }

with test_tabs

test "the chronicle keeps finished chases, and doesn't give away the one under way" {
  tab = open_game()
  play(tab, [soak(730, 300)])
  tab.click("Let it shine")
  tab.click("Chronicle")
  expect tab.texts(css("summary strong")) == ["1. Gran and Declan, for 4 days"]
  expect tab.texts(css("summary small")) == ["In the right place: 0 → 4"]
  tab.click(css("summary"))
  expect tab.texts(css(".upshot")) == ["Nuala keeps it.", "Mossie keeps it."]
}
