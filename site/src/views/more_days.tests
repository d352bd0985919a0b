// The notebook's Two more days button.
import test_tabs { BrowserTab, css, wait }
import ../helpers { heading, open_game, play_to_homecoming, play_to_last_day, score, shine }
import ../rules/helpers as games { deluge, shower }

with test_tabs

const more_days = "Two more days"

fn today(tab: BrowserTab) -> Text { tab.texts(css(".day:last-child h3")).join(" | ") }

fn finders_today(tab: BrowserTab) -> List<Text> { tab.texts(css(".day:last-child .golden strong")) }

fn chosen_spell(tab: BrowserTab) -> Text? {
  tab.attribute(css(".spells [aria-pressed=true]"), "aria-label")
}

fn chases_in_chronicle(tab: BrowserTab) -> List<Text> {
  tab.click("Chronicle")
  tab.texts(css("summary strong"))
}

test "two more days make a shower a soak, and the diary carries on at its usual pace" {
  set_time_limit(120s)
  tab = open_game()
  shine(tab, shower(730, 300))
  expect heading(tab) == "Gran and Declan set off after the gold"
  expect today(tab) == "Setting out" and not tab.is_visible(more_days)
  wait(6s)
  expect today(tab) == "Day 1" and not tab.is_visible(more_days)
  wait(3s)
  expect finders_today(tab) == ["Mossie finds a talent!", "Nuala finds a talent!"]
  already_read = tab.texts(css(".day"))

  tab.click(more_days)
  expect today(tab) == "Day 3" and not tab.is_visible(more_days)
  expect tab.texts(css(".day"))[..3] == already_read
  expect tab.texts(css(".villagers .away strong")) == ["Gran", "Declan"]
  wait(2900ms)
  expect today(tab) == "Day 3"
  wait(100ms)
  expect finders_today(tab) == ["Tadhg finds a talent!", "Oona finds a talent!"]

  tab.click("Welcome them home")
  expect not tab.is_visible(more_days)
  expect score(tab) == "4 of 10 in the right place, 1 rainbow"
  expect chases_in_chronicle(tab) == ["1. Gran and Declan, for 4 days"]
  tab.click("Carry on")
  expect chosen_spell(tab) == "A shower, 2 days"
}

fn whole_chronicle(tab: BrowserTab) -> List<Text> {
  for step in ["Chronicle", css("summary")] { tab.click(step) }
  tab.texts(css("summary, details .day"))
}

test "two more again make a deluge, which reads as one that was chosen at first" {
  set_time_limit(120s)
  tab = open_game()
  play_to_homecoming(tab, deluge(730, 300))
  chosen_at_first = whole_chronicle(tab)
  expect chosen_at_first.size == 9
  tab.click("Undo")

  play_to_last_day(tab, shower(730, 300))
  for step in [more_days, "Skip ahead", more_days, "Skip ahead"] { tab.click(step) }
  expect today(tab) == "Day 6" and finders_today(tab) == ["Quill finds a talent!"]
  expect tab.texts(css(".notebook > footer button")) == ["Welcome them home"]
  tab.click("Welcome them home")
  expect score(tab) == "5 of 10 in the right place, 1 rainbow"
  expect whole_chronicle(tab) == chosen_at_first
}

test "with two more days, the keen dig in" {
  tab = open_game()
  peacemaking = css(".reunion strong", showing: "Tom")
  play_to_last_day(tab, shower(440, 410))
  tab.click(more_days)
  expect today(tab) == "Day 3"
  expect tab.has_text(css(".day:last-child li", showing: "Peacemaker"), "Gran digs in")
  for step in ["Skip ahead", "Welcome them home"] { tab.click(step) }
  expect tab.texts(peacemaking) == ["Tom doesn't miss it, and Gran wouldn't part with it"]

  tab.click("Undo")
  play_to_homecoming(tab, shower(440, 410))
  expect tab.texts(peacemaking) == ["Tom doesn't miss it, and Gran won't fight for it"]
}

test "Undo takes back the extra days with their rainbow, and a reload keeps them" {
  tab = open_game()
  play_to_last_day(tab, shower(730, 300))
  for step in [more_days, "Undo"] { tab.click(step) }
  expect score(tab) == "0 of 10 in the right place, 0 rainbows"
  expect tab.count(css(".villagers .away")) == 0
  expect heading(tab) == "Gran and Declan can see it" and chosen_spell(tab) == "A soak, 4 days"

  for step in ["A shower, 2 days", "Let it shine", "Skip ahead", more_days] { tab.click(step) }
  expect tab.stored(:local, "ballystill") == `{"plans":[{"end":{"x":730,"y":300},"spell":"soak"}]}`
  tab.reload()
  expect score(tab) == "4 of 10 in the right place, 1 rainbow"
  expect tab.count(css(".villagers .away")) == 0
  expect chases_in_chronicle(tab) == ["1. Gran and Declan, for 4 days"]
}

test "both buttons can be read whole, side by side, however narrow the notebook is" {
  tab = open_game()
  play_to_last_day(tab, shower(730, 300))
  for (width, height) in [(320, 800), (390, 800), (800, 700), (1366, 768)] {
    tab.resize(width, height)
    (left, right) = (tab.bounding_box(more_days), tab.bounding_box("Welcome them home"))
    expect left.y == right.y and left.x + left.width < right.x
    expect right.y + right.height <= F64(height)
    for part in [more_days, "Welcome them home", css(".steps"), css(".notebook"), css("html")] {
      expect not tab.overflows_horizontally(part)
    }
  }
}

test "a double click adds two days and no more, and one on Skip ahead adds none" {
  tab = open_game()
  tab.resize(390, 800)
  play_to_last_day(tab, shower(730, 300))
  tab.double_click(more_days)
  expect today(tab) == "Day 3"

  // This is the end of the button at which the other one appears.
  tab.point_at("Skip ahead", 30.0, 20.0)
  tab.double_click("Skip ahead")
  expect today(tab) == "Day 4" and tab.is_visible(more_days)
}

test "by keyboard, two more days turn back to the diary and leave the focus on the main button" {
  tab = open_game()
  tab.click("A shower, 2 days")
  for _ in 0..2 { tab.press_in(css(".next"), "enter") }
  expect tab.is_focused("Welcome them home")
  for (key, day) in [("enter", "Day 3"), ("space", "Day 5")] {
    tab.click("Duties")
    tab.press_in(more_days, key)
    expect today(tab) == day and tab.is_focused("Skip ahead")
    tab.press("enter")
  }
}
