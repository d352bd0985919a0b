import test_tabs { css, wait }
import ../helpers { heading, open_game, park }

with test_tabs

test "the days pass by themselves, and the last one waits" {
  tab = open_game()
  tab.click("A shower, 2 days")
  tab.click("Let it shine")
  expect heading(tab) == "Gran set off after the gold"
  expect tab.texts(css(".day h3")) == ["Setting out"]
  wait(12s)
  expect tab.texts(css(".day h3")) == ["Setting out", "Day 1", "Day 2"]
  expect tab.texts(css(".day strong")) == ["Nuala steps in", "Nuala finds a talent!"]
  expect tab.has_text(css(".small-news"), "Gran has told the rainbow to stand still")
  expect tab.is_visible("Welcome them home")
}

test "the diary tells of neglect, and of a stand-in who digs in without any talent" {
  tab = open_game()
  park(tab, 260.0, 560.0)
  tab.click("Let it shine")
  tab.click("Skip ahead")
  expect tab.texts(css(".day h3")) == ["Setting out", "Day 1", "Day 2", "Day 3", "Day 4"]
  expect tab.texts(css(".day strong"))
    == ["Mossie steps in", "Neglected", "Mossie is no born baker", "Mossie digs in"]
}

test "the diary follows a gap from one villager to the next" {
  tab = open_game()
  park(tab, 730.0, 300.0)
  tab.click("A shower, 2 days")
  tab.click("Let it shine")
  tab.click("Skip ahead")
  expect tab.texts(css(".day:last-child strong"))
    == ["Mossie finds a talent!", "Nuala finds a talent!", "Tadhg steps in", "Oona steps in"]
  expect tab.texts(css(".day:last-child .ordinary small"))
    == ["🔔 Bell-ringer, left by Mossie", "✉️ Postie, left by Mossie"]
}

test "a rainbow that nobody can see can't be wasted" {
  tab = open_game()
  expect tab.is_enabled("Let it shine")
  park(tab, 635.0, 345.0)
  expect tab.is_disabled("Let it shine")
}

test "a double click doesn't skip the chase" {
  tab = open_game()
  tab.double_click("Let it shine")
  expect tab.texts(css(".day h3")) == ["Setting out"]
}
