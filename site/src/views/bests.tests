// A tale's best and its pot of gold, as the book and the ending show them.
import test_tabs { css }
import ../helpers {
  heading, in_the_book, open_game, open_tale, park, play, play_to_last_day, shine, start_over,
  turn_to,
}
import ../rules/helpers as games { shower, soak, win_at_par }

with test_tabs

test "a best at par earns a pot of gold, which outlasts Undo, Start over and a reload" {
  set_time_limit(120s)
  tab = open_tale(:bread_and_iron)
  play(tab, win_at_par(:bread_and_iron))
  expect tab.is_visible("A pot of gold")
  marks = "Par 2 | Best 2 | A pot of gold"
  expect in_the_book(tab, :bread_and_iron) == "Won with 2 rainbows | {marks}"
  tab.click("Undo")
  expect in_the_book(tab, :bread_and_iron) == "0 of 2 in place, after 1 rainbow | {marks}"
  start_over(tab)
  tab.reload()
  expect in_the_book(tab, :bread_and_iron) == "Back at the beginning | {marks}"
}

test "a tale that's lost has no best, though its wish came true" {
  tab = open_tale(:bread_and_iron)
  play(tab, [shower(740, 250), soak(280, 610), soak(450, 550)])
  expect in_the_book(tab, :bread_and_iron) == "Lost, by a broken promise | Par 2 | No best yet"
  start_over(tab)
  expect in_the_book(tab, :bread_and_iron) == "Unplayed | Par 2 | No best yet"
}

test "a best only improves" {
  set_time_limit(120s)
  tab = open_game()
  play(tab, win_at_par(:bad_knee))
  expect not tab.is_visible("A pot of gold")
  expect in_the_book(tab, :ballystill) == "Won with 4 rainbows | Par 3 | Best 4"
  start_over(tab)
  play(tab, win_at_par(:ballystill))
  expect in_the_book(tab, :ballystill) == "Won with 3 rainbows | Par 3 | Best 3 | A pot of gold"
  start_over(tab)
  play(tab, win_at_par(:bad_knee))
  expect in_the_book(tab, :ballystill) == "Won with 4 rainbows | Par 3 | Best 3 | A pot of gold"
  start_over(tab)
  expect in_the_book(tab, :ballystill) == "Back at the beginning | Par 3 | Best 3 | A pot of gold"
}

test "a winning rainbow counts once its seekers are home, and not if it's taken back before" {
  tab = open_tale(:bread_and_iron)
  play(tab, [shower(290, 590)])
  park(tab, 270, 240)
  for step in ["Let it shine", "Skip ahead"] { tab.click(step) }
  expect in_the_book(tab, :bread_and_iron) == "A chase is under way | Par 2 | No best yet"
  tab.click("Undo")
  expect in_the_book(tab, :bread_and_iron).ends_with("No best yet")

  tab.click("Let it shine")
  turn_to(tab, :fair)
  expect in_the_book(tab, :bread_and_iron) == "Won with 2 rainbows | Par 2 | Best 2 | A pot of gold"
}

test "a winning rainbow that's left by a reload wins, and is a best" {
  tab = open_tale(:bread_and_iron)
  play(tab, [shower(290, 590)])
  shine(tab, shower(270, 240))
  tab.reload()
  expect heading(tab) == "There's bread, and there's iron"
  expect in_the_book(tab, :bread_and_iron) == "Won with 2 rainbows | Par 2 | Best 2 | A pot of gold"
}

test "a rainbow that's kept shining counts once against par" {
  set_time_limit(120s)
  tab = open_game()
  for plan in [shower(730, 300), shower(260, 560)] {
    play_to_last_day(tab, plan)
    for step in ["Two more days", "Skip ahead", "Welcome them home", "Carry on"] { tab.click(step) }
  }

  play(tab, [shower(150, 210)])
  expect tab.has_text(css(".verdict"), "It took 3 rainbows and 10 days.")
  expect in_the_book(tab, :ballystill) == "Won with 3 rainbows | Par 3 | Best 3 | A pot of gold"
}

test "a shower that would win can be kept shining, and is no best until its seekers are home" {
  tab = open_tale(:bread_and_iron)
  play(tab, [shower(290, 590)])
  play_to_last_day(tab, shower(270, 240))
  tab.click("Two more days")
  expect in_the_book(tab, :bread_and_iron) == "A chase is under way | Par 2 | No best yet"
  tab.click("Undo")
  expect in_the_book(tab, :bread_and_iron).ends_with("No best yet")
}
