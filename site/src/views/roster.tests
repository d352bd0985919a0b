import test_tabs { BrowserTab, css }
import ../helpers { open_game, park, shine }
import ../rules/helpers as games { soak }

with test_tabs

fn column(tab: BrowserTab, number: Int) -> Text {
  tab.texts(css(".roster td:nth-child({number}) > span")).join(" ")
}

test "the table has each duty's hours, its one holder and who is next in line" {
  tab = open_game()
  tab.click("Duties")
  expect column(tab, 2) == "6 3 4 6 5 5 2 3 4 6"
  expect column(tab, 3) == "Bridie Tom Gran Declan Oona Quill Mossie Tadhg Mossie Fergal"
  expect column(tab, 4) == "Mossie Gran Nuala Mossie Fergal Mossie Tadhg Declan Nuala nobody"
}

test "while the seekers are away, the table shows stand-ins and neglect" {
  tab = open_game()
  park(tab, 260, 560)
  tab.click("Let it shine")
  tab.click("Duties")
  expect column(tab, 3) == "Mossie Tom Gran Declan Oona Quill Mossie Tadhg Mossie Neglected"
}

test "during a chase, only those at home are next in line, and only a holder is marked as neglected" {
  tab = open_game()
  shine(tab, soak(260, 560))
  tab.click("Duties")
  expect column(tab, 4) == "Tom Gran Nuala nobody nobody Nuala Tadhg Declan Nuala nobody"
  expect tab.texts(css(".roster .neglected")) == ["Neglected"]
  expect tab.has_text(css(".roster tr:has(td:nth-child(3) > .neglected)"), "Smith")
}
