import test_tabs { BrowserTab, css }
import ../helpers {
  heading, open_game, open_tale, play, play_to_homecoming, play_to_last_day, score, start_over,
}
import ../rules/helpers as games { deluge, shower, soak, win_at_par }

with test_tabs

test "the game can be won, stays won after a reload, and can be played again" {
  tab = open_game()
  play(tab, win_at_par(:ballystill))
  expect score(tab) == "10 of 10 in the right place, 3 rainbows"
  expect tab.texts(css(".verdict"))
    == ["It took 3 rainbows and 10 days. No leprechaun you know of has done better."]
  expect tab.count(css(".entries .golden")) == 10
  tab.reload()
  expect heading(tab) == "Ballystill is unstuck"
  tab.click("Play again")
  tab.click("Wipe it")
  expect score(tab) == "0 of 10 in the right place, 0 rainbows"
}

test "a longer game is told that it can be done in fewer, and the ending can be undone" {
  tab = open_game()
  play(tab, [deluge(470, 160)])
  play(tab, win_at_par(:ballystill))
  expect tab.has_text(
    css(".verdict"),
    "It took 4 rainbows and 16 days. Your cousin in Kerry claims that it can be done in 3",
  )
  tab.click("Undo")
  expect heading(tab) == "Gran can see it"
}

fn in_place(tab: BrowserTab) -> List<Text> { tab.texts(css(".in-place strong")) }

test "Bread and Iron is won with only three in their right places" {
  tab = open_tale(:bread_and_iron)
  play(tab, win_at_par(:bread_and_iron))
  expect heading(tab) == "There's bread, and there's iron" and tab.is_visible("The tale is won")
  expect in_place(tab) == ["Tadhg", "Tom", "Bridie"]
  expect tab.texts(css(".entries strong")) == ["Old Tadhg Rooney", "Tom Doran", "Bridie Keogh"]
  expect tab.texts(css(".verdict"))
    == ["It took 2 rainbows and 4 days. No leprechaun you know of has done better."]
}

test "a broken promise loses after the homecoming, and Undo reopens the tale" {
  set_time_limit(120s)
  tab = open_tale(:bread_and_iron)
  play_to_homecoming(tab, shower(440, 410))
  expect heading(tab).ends_with("came home with no gold")
  tab.click("Carry on")
  expect heading(tab) == "The tale is lost"
  expect tab.texts(css(".verdict"))
    == ["You broke your promise in chase 1: the bakery was neglected at setting out."]
  expect tab.is_visible("Try again") and not tab.is_visible("Let it shine")

  tab.click("Undo")
  play(tab, [shower(740, 250), soak(280, 610), soak(450, 550)])
  expect tab.is_visible("Tom, baker, and born to it") and in_place(tab).has("Bridie")
  tab.reload()
  expect tab.texts(css(".verdict"))
    == ["You broke your promise in chase 3: the bakery was neglected on day 4."]
}

test "before the fair, only a spell that fits can shine, and the last day can lose or win" {
  set_time_limit(120s)
  tab = open_tale(:fair)
  play(tab, [deluge(50, 180)])
  expect tab.is_disabled("A soak, 4 days") and tab.is_disabled("A deluge, 6 days")
  expect tab.attribute("A shower, 2 days", "aria-pressed") == "true"
  for step in ["Let it shine", "Skip ahead", "Welcome them home", "Carry on"] { tab.click(step) }
  expect heading(tab) == "The tale is lost"
  expect in_place(tab).is_empty()
  expect tab.texts(css(".verdict")) == [
    "All 8 days are gone, with Gran, Tadhg, Tom, Quill, Bridie, Declan, Mossie, Fergal, Nuala and Oona still not in the right place.",
  ]

  for step in ["Try again", "Wipe it"] { tab.click(step) }
  play(tab, win_at_par(:fair))
  expect heading(tab) == "Ready for the fair"
  expect tab.has_text(css(".verdict"), "It took 3 rainbows and 8 days.")
}

test "two more days come out of the days left, and can't be had once those are gone" {
  set_time_limit(120s)
  tab = open_tale(:fair)
  play(tab, [soak(740, 250)])
  play_to_last_day(tab, shower(160, 500))
  expect tab.is_visible("2 days left")
  for step in ["Two more days", "Skip ahead"] { tab.click(step) }
  expect tab.is_visible("0 days left") and tab.is_disabled("Two more days")
  for step in ["Welcome them home", "Carry on"] { tab.click(step) }
  expect tab.has_text(css(".verdict"), "All 8 days are gone")
}

test "the wedding is lost by a gap that the homecoming fills, and can be won at par" {
  set_time_limit(120s)
  tab = open_tale(:wedding)
  play(tab, [shower(910, 430), shower(160, 510), shower(900, 460)])
  expect tab.texts(css(".verdict"))
    == ["You broke your promise in chase 3: the bakery was neglected on day 2."]
  expect tab.is_visible("Nuala, baker")

  start_over(tab)
  play(tab, win_at_par(:wedding))
  expect heading(tab) == "The wedding goes ahead"
  expect tab.has_text(css(".verdict"), "It took 4 rainbows and 12 days. No leprechaun")
}
