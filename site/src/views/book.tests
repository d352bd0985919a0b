import test_tabs { BrowserTab, css, wait }
import ../helpers { heading, in_the_book, open_game, open_tale, park, play, score, shine, turn_to }
import ../rules/helpers as games { deluge, shower, soak }

with test_tabs

fn open_tale_says(tab: BrowserTab) -> Text { tab.texts(css(".open-tale p > *")).join(" | ") }

test "the book has six unplayed tales, each with its wish, terms and par" {
  tab = open_game()
  tab.click("Tales")
  expect Tale.all.map(tale => tab.texts(css(".tale-{tale.name} :is(h3, p > span)")).join(" | "))
    == [
      "Ballystill | Wish: everyone in their right place | Terms: none | Par 3 | No best yet",
      "Bread and Iron | Wish: Tom and Bridie in their right places | Promise: the bakery is never neglected | Par 2 | No best yet",
      "Before the Fair | Wish: everyone in their right place | Terms: 8 days | Par 3 | No best yet",
      "Fergal's Bad Knee | Wish: everyone in their right place | Promise: Fergal never sets out | Par 4 | No best yet",
      "The Wedding | Wish: everyone in their right place | Promise: neither bakery nor pub is ever neglected | Par 4 | No best yet",
      "Topsy-turvy | Wish: everyone in their right place | Terms: 14 days | Par 5 | No best yet",
    ]
  expect tab.texts(css(".progress")) == List.filled(6, "Unplayed")
  expect tab.texts(css(".book [aria-current=true] h3")) == ["Ballystill"]
}

test "a tale opens at its own opening, with its own holders" {
  tab = open_game()
  tab.click("Chronicle")
  turn_to(tab, :wedding)
  expect tab.has_text(css(".welcome"), "A Malone is getting married")
  tab.click("Duties")
  expect tab.texts(css(".roster td:nth-child(3) > span")).join(" ")
    == "Nuala Tom Gran Tadhg Fergal Mossie Tom Declan Quill Oona"
}

test "a tale that's left during a chase is found with everyone home, and the others are untouched" {
  set_time_limit(120s)
  tab = open_tale(:topsy_turvy)
  play(tab, [shower(270, 240)])
  shine(tab, soak(790, 330))
  expect tab.texts(css(".villagers .away strong")) == ["Gran", "Bridie", "Mossie"]
  expect in_the_book(tab, :topsy_turvy) == "A chase is under way | Par 5 | No best yet"

  turn_to(tab, :ballystill)
  wait(10s)
  expect score(tab) == "0 of 10 in the right place, 0 rainbows" and tab.is_disabled("Undo")
  expect heading(tab) == "Gran can see it"

  turn_to(tab, :topsy_turvy)
  for _ in 0..2 {
    expect open_tale_says(tab)
      == "Topsy-turvy | Par 5 | 8 days left | Wish: everyone in their right place | Terms: 14 days"
    expect tab.count(css(".villagers .away")) == 0
    tab.click("Chronicle")
    expect tab.count(css("summary")) == 2
    tab.reload()
  }

  play(tab, [shower(740, 250), shower(110, 410), shower(50, 180)])
  expect heading(tab) == "Right way up at last" and tab.is_visible("2 days left")
}

test "choosing the tale that's open leaves its chase running" {
  tab = open_game()
  tab.click("Let it shine")
  turn_to(tab, :ballystill)
  expect heading(tab) == "Gran set off after the gold"
}

test "the book tells how each tale stands, and Undo and Start over touch only the open one" {
  set_time_limit(120s)
  tab = open_tale(:bread_and_iron)
  play(tab, [shower(290, 590)])
  turn_to(tab, :fair)
  play(tab, [deluge(50, 180), shower(50, 180)])
  turn_to(tab, :bad_knee)
  play(tab, [shower(290, 590)])
  turn_to(tab, :ballystill)
  play(tab, [soak(730, 300), soak(260, 560)])
  expect in_the_book(tab, :ballystill) == "8 of 10 in place, after 2 rainbows | Par 3 | No best yet"

  for step in ["Undo", "Start over", "Wipe it", "Tales"] { tab.click(step) }
  expect tab.texts(css(".progress")) == [
    "Unplayed", "0 of 2 in place, after 1 rainbow", "Lost, for want of days",
    "Lost, by a broken promise", "Unplayed", "Unplayed",
  ]
  expect tab.texts(css(".lost")) == ["Lost, for want of days", "Lost, by a broken promise"]
}

test "the book doesn't mark a tale as lost until the seekers are home" {
  tab = open_tale(:bread_and_iron)
  park(tab, 440, 410)
  for step in ["Let it shine", "Skip ahead", "Tales"] { tab.click(step) }
  expect tab.count(css(".lost")) == 0
  for step in ["Close", "Welcome them home", "Tales"] { tab.click(step) }
  expect tab.texts(css(".lost")) == ["Lost, by a broken promise"]
}

test "each tab keeps its own tale, and a new one opens at the last that was chosen" {
  set_time_limit(120s)
  tab = open_tale(:wedding)
  other = open_game()
  expect open_tale_says(other).starts_with("The Wedding")
  other.click("Let it shine")
  turn_to(tab, :fair)
  play(tab, [soak(740, 250)])
  expect heading(other) == "Gran set off after the gold"
  other.reload()
  expect open_tale_says(other).starts_with("The Wedding")
}

test "on a phone, each tale's asks are on the screen with the map and the next step" {
  set_time_limit(120s)
  tab = open_game()
  tab.resize(390, 800)
  for tale in Tale.all {
    turn_to(tab, tale)
    expect not tab.overflows_horizontally(css("html"))
    expect not tab.overflows_horizontally(css(".open-tale"))
    (map, asks) = (tab.bounding_box(css(".map")), tab.bounding_box(css(".open-tale")))
    button = tab.bounding_box("Let it shine")
    expect 0.0 <= map.y < asks.y < button.y and button.y + button.height <= 800.0
  }
}

test "a double click on Open leaves the tale's rainbow where it begins" {
  tab = open_game()
  tab.resize(1366, 768)
  tab.click("Tales")
  tab.double_click("Open Before the Fair")
  expect tab.texts(css(".open-tale strong")) == ["Before the Fair"]
  expect heading(tab) == "Gran can see it"
}
