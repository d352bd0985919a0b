import test_tabs { BrowserTab, css }
import ../helpers { heading, lure, open_game, score }

with test_tabs

fn win(tab: BrowserTab) {
  for (x, y, spell) in [
    (730.0, 300.0, "A soak"), (260.0, 560.0, "A soak"), (150.0, 210.0, "A shower"),
  ] {
    lure(tab, x, y, spell)
    tab.click("Carry on")
  }
}

test "the game can be won, stays won after a reload, and can be played again" {
  tab = open_game()
  win(tab)
  expect score(tab) == "10 of 10 in the right place, 3 rainbows"
  expect tab.texts(css(".verdict"))
    == ["It took 3 rainbows and 10 days. No leprechaun you know of has done better."]
  expect tab.count(css(".entries .golden")) == 10
  tab.reload()
  expect heading(tab) == "Ballystill is unstuck"
  tab.click("Play again")
  tab.click("Wipe it")
  expect score(tab) == "0 of 10 in the right place, 0 rainbows"
}

test "a longer game is told that it can be done in fewer, and the ending can be undone" {
  tab = open_game()
  lure(tab, 470.0, 160.0, "A deluge")
  tab.click("Carry on")
  win(tab)
  expect tab.has_text(
    css(".verdict"),
    "It took 4 rainbows and 16 days. Your cousin in Kerry claims that it can be done in 3",
  )
  tab.click("Undo")
  expect heading(tab) == "Gran can see it"
}
