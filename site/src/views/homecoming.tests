import test_tabs { css }
import ../helpers { heading, open_game, play_to_homecoming }
import ../rules/helpers as games { deluge, shower, soak }

with test_tabs

test "Gran wants her old life back, and Nuala won't hand it over" {
  tab = open_game()
  play_to_homecoming(tab, shower(722, 210))
  expect heading(tab) == "Gran came home with no gold"
  expect tab.texts(css(".quarrel strong")) == ["Gran wants it back, but Nuala won't hand it over"]
  expect tab.texts(css("q")) == [
    "Gran: I'll have the big chair back now. And stand up straight.",
    "Nuala: I'm keeping the big chair. Wipe your feet.",
  ]
  expect tab.texts(css(".upshot")) == ["Nuala keeps it."]
}

test "a duty can be passed on gladly, or offered round again" {
  tab = open_game()
  play_to_homecoming(tab, soak(260, 560))
  expect tab.texts(css(".reunion strong"))
    == ["Bridie doesn't miss it, and Mossie wouldn't part with it", "Fergal doesn't miss it"]
  expect tab.texts(css(".upshot"))
    == ["Mossie keeps it.", "It's offered round, and falls to Bridie."]
  expect tab.has_text(css(".leaf"), "you couldn't take the oven off me now")
}

test "a duty can be handed back, and then the next rainbow can be planned" {
  tab = open_game()
  play_to_homecoming(tab, deluge(720, 640))
  expect tab.texts(css(".reunion strong")) == ["Tadhg wants it back, and Declan gives way"]
  expect tab.texts(css(".upshot")) == ["Tadhg has it again."]
  tab.click("Carry on")
  expect heading(tab) == "Tadhg can see it"
}

test "a gap that opened during the chase is filled by a seeker who comes home" {
  tab = open_game()
  play_to_homecoming(tab, soak(730, 300))
  expect tab.count(css(".entries li")) == 0
  tab.click("Carry on")
  play_to_homecoming(tab, soak(260, 560))
  expect tab.texts(css(".entries small")) == ["📚 Teacher"]
  expect tab.texts(css(".entries strong")) == ["Fergal steps in"]
}

test "a seeker who had no duty has nothing to settle" {
  tab = open_game()
  play_to_homecoming(tab, shower(470, 160))
  expect tab.is_visible("No duty was left behind, so there's nothing to settle.")
}
