import test_tabs { css }
import ../helpers { heading, lure, open_game }

with test_tabs

test "the row of villagers shows each one's duties, and who is away" {
  tab = open_game()
  badges = css(".villagers small")
  expect tab.texts(badges) == ["👑", "🎻", "🕊️", "📚", "🍞", "🍺", "🔔 ✉️", "🔨", "idle", "🐑"]
  expect tab.texts(css(".watching strong")) == ["Gran"]
  tab.click("Let it shine")
  expect tab.texts(badges) == ["away", "🎻", "🕊️", "📚", "🍞", "🍺", "🔔 ✉️", "🔨", "👑", "🐑"]
  expect tab.count(css(".in-place")) == 0
  tab.click("Skip ahead")
  expect tab.texts(css(".in-place strong")) == ["Nuala"]
}

test "a villager's page has their spare time and their feelings, and keeps their talent secret" {
  tab = open_game()
  tab.click("Tom, peacemaker")
  expect tab.is_visible("Has 6 of 9 hours to spare")
  expect tab.count(css(".hours span")) == 9 and tab.count(css(".hours .busy")) == 3
  expect tab.texts(css(".abilities li > :first-child"))
    == ["🍞 Baker 6 hours", "🔔 Bell-ringer 2 hours", "📚 Teacher 5 hours", "🕊️ Peacemaker 3 hours"]
  expect tab.texts(css(".feeling")).map(text => text.replace("♥", ""))
    == ["wouldn't mind", "wouldn't mind", "if needs must", "sick of it"]
  expect tab.texts(css(".hearts")).all(hearts => hearts.char_count() == 5)
  expect tab.texts(css(".hearts span")).map(unlit => unlit.char_count()) == [2, 2, 3, 4]
  expect not tab.has_text(css("dialog"), "born baker")
  tab.click("Read the tea leaves for a hint")
  expect tab.has_text(css("dialog"), "born baker")

  tab.press("escape")
  tab.click("Oona, shepherd")
  expect not tab.has_text(css("dialog"), "is a born")
}

test "a reading leaves the rainbow where it is, and comes true when it's followed" {
  tab = open_game()
  tab.click("Quill, teacher")
  tab.click("Read the tea leaves for a hint")
  expect tab.texts(css(".reading")) == [
    "Quill is a born fiddler. One rainbow would do it: lure just Gran and Declan, for a deluge.",
  ]
  tab.click("Close")
  expect heading(tab) == "Gran can see it"
  expect tab.attribute("A soak, 4 days", "aria-pressed") == "true"

  lure(tab, 730.0, 300.0, "A deluge")
  expect tab.is_visible("Quill, fiddler, and born to it")
}

test "someone who was lured out of their right place pines for it" {
  tab = open_game()
  lure(tab, 722.0, 210.0, "A shower")
  tab.click("Carry on")
  lure(tab, 500.0, 330.0, "A soak")
  tab.click("Nuala, pining to be family tyrant again")
  expect tab.is_visible("Has no time now for anything but being family tyrant")
}

test "on a phone, no ability or feeling is broken over two lines" {
  set_time_limit(120s)
  tab = open_game()
  for width in [390, 320] {
    tab.resize(width, 800)
    for who in Villager.all {
      tab.click(css(".villagers button", showing: who.called))
      expect not tab.overflows_horizontally(css("dialog"))
      for row in 1..=tab.count(css(".abilities li")) {
        for part in [":first-child", ".feeling"] {
          expect tab.bounding_box(css(".abilities li:nth-child({row}) > {part}")).height < 26.0
        }
      }

      tab.click("Close")
    }
  }
}
