import test_tabs { css, wait }
import ./helpers { heading, open_game, park, play, play_to_homecoming, score, shine, start_over }
import ./rules/helpers as games { deluge, old_save, shower, soak }

with test_tabs

test "the README's first rainbow goes as it's told there" {
  tab = open_game()
  expect heading(tab) == "Gran can see it"
  expect tab.texts(css(".entries strong")) == ["Nuala (if needs must)"]
  for step in ["A shower, 2 days", "Let it shine"] { tab.click(step) }
  expect tab.is_visible("Nuala steps in")
  wait(8s)
  expect tab.is_visible("Day 2") and tab.is_visible("Nuala finds a talent!")
  tab.click("Welcome them home")
  expect tab.is_visible("Gran wants it back, but Nuala won't hand it over")
  tab.click("Carry on")
  expect score(tab) == "1 of 10 in the right place, 1 rainbow"

  tab.click(css(".villagers button", showing: "Mossie"))
  tab.click("Read the tea leaves for a hint")
  expect tab.texts(css(".reading"))
    == ["Mossie is a born publican. One rainbow would do it: lure just Declan, for a shower."]
  tab.click("Show me")
  expect heading(tab) == "Declan can see it"
}

test "the score counts rainbows, and doesn't run ahead of the diary" {
  tab = open_game()
  expect score(tab) == "0 of 10 in the right place, 0 rainbows"
  park(tab, 730, 300)
  tab.click("Let it shine")
  expect score(tab) == "0 of 10 in the right place, 1 rainbow"
  tab.click("Skip ahead")
  expect score(tab) == "4 of 10 in the right place, 1 rainbow"
}

test "Undo takes back a rainbow, even halfway through, and parks it where it was" {
  tab = open_game()
  expect tab.is_disabled("Undo")
  play(tab, [deluge(730, 300)])
  shine(tab, shower(260, 560))
  tab.click("Undo")
  wait(10s)
  expect heading(tab) == "Bridie and Fergal can see it"
  expect score(tab) == "5 of 10 in the right place, 1 rainbow"

  tab.click("Undo")
  expect heading(tab) == "Gran and Declan can see it"
  expect tab.attribute("A deluge, 6 days", "aria-pressed") == "true"
  expect score(tab) == "0 of 10 in the right place, 0 rainbows"
}

test "starting over asks first" {
  tab = open_game()
  play_to_homecoming(tab, soak(730, 300))
  tab.click("Start over")
  tab.press("escape")
  expect score(tab) == "4 of 10 in the right place, 1 rainbow"
  start_over(tab)
  expect score(tab) == "0 of 10 in the right place, 0 rainbows"
  expect heading(tab) == "Gran can see it"
}

test "a reload in the middle of a chase finds everyone home, and the story in the chronicle" {
  tab = open_game()
  tab.click("Let it shine")
  tab.reload()
  expect score(tab) == "1 of 10 in the right place, 1 rainbow"
  expect tab.count(css(".villagers .away")) == 0
  tab.click("Chronicle")
  expect tab.texts(css("summary strong")) == ["1. Gran, for 4 days"]
}

test "a chase that another tab undoes stops here too" {
  (tab, other) = (open_game(), open_game())
  tab.click("A shower, 2 days")
  tab.click("Let it shine")
  for step in [
    "Skip ahead", "Welcome them home", "Carry on", "A deluge, 6 days", "Let it shine", "Skip ahead",
  ] {
    tab.click(step)
  }

  other.click("Undo")
  wait(1s)
  expect score(tab) == "1 of 10 in the right place, 1 rainbow"
  expect tab.is_visible("Let it shine")
}

test "a tab that slept while the game was won doesn't spoil it with a rainbow" {
  tab = open_game()
  tab.store(:local, "ballystill", old_save, is_heard: false)
  expect heading(tab) == "Gran can see it"
  tab.click("Let it shine")
  expect heading(tab) == "Ballystill is unstuck"
  expect tab.stored(:local, "ballystill") == old_save
}

test "a damaged save starts a new game" {
  tab = open_game()
  tab.store(:local, "ballystill", `{"plans": [{"end": {"x": -5, "y": 9999}, "spell": "soak"}]}`)
  tab.reload()
  expect score(tab) == "0 of 10 in the right place, 0 rainbows"
  tab.click("Let it shine")
  expect heading(tab) == "Gran set off after the gold"
}

test "the game goes on when the browser can't save it" {
  tab = open_game()
  tab.set_storage_full(true)
  play_to_homecoming(tab, shower(722, 210))
  expect score(tab) == "1 of 10 in the right place, 1 rainbow"
  for step in ["Carry on", "Let it shine"] { tab.click(step) }
  expect heading(tab) == "Gran and Nuala set off after the gold"
  tab.click("Undo")
  expect score(tab) == "1 of 10 in the right place, 1 rainbow"
}

test "the page fits a phone, with the map and the next step both on the screen" {
  tab = open_game()
  tab.resize(390, 800)
  tab.click("Duties")
  expect not tab.overflows_horizontally(css("html"))
  button = tab.bounding_box("Let it shine")
  expect tab.bounding_box(css(".map")).y >= 0.0 and button.y + button.height <= 800.0
  park(tab, 260, 560)
  expect tab.texts(css(".watching strong")) == ["Bridie", "Fergal"]
}

test "random clicks and keys never break the page" {
  set_time_limit(120s)
  tab = open_game()
  tab.run_random_steps(80)
}
