import test_tabs { BrowserTab, css }
import ../helpers { heading, lure, open_game, park }

with test_tabs

fn column(tab: BrowserTab, number: Int) -> Text {
  tab.texts(css(".roster td:nth-child({number}) > span")).join(" ")
}

test "the table has each duty's hours, its one holder and who is next in line" {
  tab = open_game()
  tab.click("Duties")
  expect column(tab, 2) == "6 3 4 6 5 5 2 3 4 6"
  expect column(tab, 3) == "Bridie Tom Gran Declan Oona Quill Mossie Tadhg Mossie Fergal"
  expect column(tab, 4) == "Mossie Gran Nuala Mossie Fergal Mossie Tadhg Declan Nuala nobody"
}

test "while the seekers are away, the table shows stand-ins and neglect" {
  tab = open_game()
  park(tab, 260.0, 560.0)
  tab.click("Let it shine")
  tab.click("Duties")
  expect column(tab, 3) == "Mossie Tom Gran Declan Oona Quill Mossie Tadhg Mossie Neglected"
}

test "taking the next step turns back to the rainbow's leaf" {
  tab = open_game()
  tab.click("Chronicle")
  expect tab.has_text(css(".leaf"), "Nothing has happened")
  tab.click("Let it shine")
  expect heading(tab) == "Gran set off after the gold"
}

test "the chronicle keeps finished chases, and doesn't give away the one under way" {
  tab = open_game()
  lure(tab, 730.0, 300.0, "A soak")
  tab.click("Carry on")
  tab.click("Let it shine")
  tab.click("Chronicle")
  expect tab.texts(css("summary strong")) == ["1. Gran and Declan, for 4 days"]
  expect tab.texts(css("summary small")) == ["In the right place: 0 → 4"]
  tab.click(css("summary"))
  expect tab.texts(css(".upshot")) == ["Nuala keeps it.", "Mossie keeps it."]
}
