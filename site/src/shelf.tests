import json
import test_tabs { css }
import ./helpers { heading, in_the_book, open_game, open_tale, play, start_over, turn_to }
import ./rules/helpers as games { old_save, shower, win_at_par }

with test_tabs

test "a save from before the tales opens as Ballystill, won, and its best is kept" {
  tab = open_game()
  tab.store(:local, "ballystill", old_save, is_heard: false)
  tab.reload()
  expect heading(tab) == "Ballystill is unstuck"
  tab.click("Chronicle")
  expect tab.texts(css("summary strong"))
    == ["1. Gran and Declan, for 4 days", "2. Bridie and Fergal, for 4 days", "3. Gran, for 2 days"]
  expect in_the_book(tab, :ballystill) == "Won with 3 rainbows | Par 3 | Best 3 | A pot of gold"

  start_over(tab)
  tab.reload()
  expect in_the_book(tab, :ballystill) == "Back at the beginning | Par 3 | Best 3 | A pot of gold"
  tab.click("Tales")
  expect tab.texts(css(".progress"))[1..] == List.filled(5, "Unplayed")
}

test "a tab that missed some saves spoils no best, and no other tale" {
  tab = open_tale(:bread_and_iron)
  won = json.encode(Saved { plans: win_at_par(:wedding) })
  tab.store(:local, "wedding", won, is_heard: false)

  // The other tab won and started over, so the plans are just as this one last saw them.
  best = json.encode(Saved { best: win_at_par(:bread_and_iron) })
  tab.store(:local, "bread_and_iron", best, is_heard: false)
  play(tab, [shower(440, 410)])
  start_over(tab)
  expect tab.stored(:local, "bread_and_iron") == best and tab.stored(:local, "wedding") == won
}

test "each tale's rainbows are saved under its own name, and heard of by another tab" {
  set_time_limit(120s)
  (tab, other) = (open_game(), open_game())
  for tale in Tale.all {
    for each_tab in [tab, other] { turn_to(each_tab, tale) }
    expect tab.stored(:local, tale.name) is none
    tab.click("Let it shine")
    expect tab.stored(:local, tale.name) is not none
    expect heading(tab).ends_with("set off after the gold")
    other.click("Undo")
    expect tab.is_visible("Let it shine")
  }
}
