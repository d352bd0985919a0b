import test_tabs { BrowserTab, css, wait }
import ../helpers {
  heading, open_game, open_tale, park, play, play_to_homecoming, score, start_over, turn_to,
}
import ../rules/helpers as games { deluge, shower, soak, win_at_par }

with test_tabs

test "the row of villagers shows each one's duties, and who is away" {
  tab = open_game()
  badges = css(".villagers small")
  expect tab.texts(badges) == ["👑", "🎻", "🕊️", "📚", "🍞", "🍺", "🔔 ✉️", "🔨", "idle", "🐑"]
  expect tab.texts(css(".watching strong")) == ["Gran"]
  tab.click("Let it shine")
  expect tab.texts(badges) == ["away", "🎻", "🕊️", "📚", "🍞", "🍺", "🔔 ✉️", "🔨", "👑", "🐑"]
  expect tab.count(css(".in-place")) == 0
  tab.click("Skip ahead")
  expect tab.texts(css(".in-place strong")) == ["Nuala"]
}

test "a villager's page has their spare time and their feelings, and keeps their talent secret" {
  tab = open_game()
  tab.click("Tom, peacemaker")
  expect tab.is_visible("Has 6 of 9 hours to spare")
  expect tab.count(css(".hours span")) == 9 and tab.count(css(".hours .busy")) == 3
  expect tab.texts(css(".abilities li > :first-child"))
    == ["🍞 Baker 6 hours", "🔔 Bell-ringer 2 hours", "📚 Teacher 5 hours", "🕊️ Peacemaker 3 hours"]
  expect tab.texts(css(".feeling")).map(text => text.replace("♥", ""))
    == ["wouldn't mind", "wouldn't mind", "if needs must", "sick of it"]
  expect tab.texts(css(".hearts")).all(hearts => hearts.char_count() == 5)
  expect tab.texts(css(".hearts span")).map(unlit => unlit.char_count()) == [2, 2, 3, 4]
  expect not tab.has_text(css("dialog"), "born baker")
  tab.click("Read the tea leaves for a hint")
  expect tab.has_text(css("dialog"), "born baker")

  tab.press("escape")
  tab.click("Oona, shepherd")
  expect not tab.has_text(css("dialog"), "is a born")
}

test "a reading leaves the rainbow where it is, and comes true when it's followed" {
  set_time_limit(120s)
  tab = open_game()
  tab.click("Quill, teacher")
  tab.click("Read the tea leaves for a hint")
  expect tab.texts(css(".reading")) == [
    "Quill is a born fiddler. One rainbow would do it: lure just Gran and Declan, for a deluge.",
  ]
  tab.click("Close")
  expect heading(tab) == "Gran can see it"
  expect tab.attribute("A soak, 4 days", "aria-pressed") == "true"

  play_to_homecoming(tab, deluge(730, 300))
  expect tab.is_visible("Quill, fiddler, and born to it")
}

test "someone who was lured out of their right place pines for it" {
  tab = open_game()
  play(tab, [shower(722, 210)])
  play_to_homecoming(tab, soak(500, 330))
  tab.click("Nuala, pining to be family tyrant again")
  expect tab.is_visible("Has no time now for anything but being family tyrant")
}

test "on a phone, no ability or feeling is broken over two lines" {
  set_time_limit(120s)
  tab = open_game()
  for width in [390, 320] {
    tab.resize(width, 800)
    for who in Villager.all {
      tab.click(css(".villagers button", showing: who.called))
      expect not tab.overflows_horizontally(css("dialog"))
      for row in 1..=tab.count(css(".abilities li")) {
        for part in [":first-child", ".feeling"] {
          expect tab.bounding_box(css(".abilities li:nth-child({row}) > {part}")).height < 26.0
        }
      }

      tab.click("Close")
    }
  }
}

const may_cost_the_tale =
  "The leaves look only one rainbow ahead, and following them may cost the tale."

const may_be_past_winning = "The tale may be past winning, so you might try Undo."

fn read_leaves(tab: BrowserTab, name: Str) -> Text {
  tab.click(css(".villagers button", showing: name))
  tab.click("Read the tea leaves for a hint")
  tab.texts(css(".reading")).join("")
}

test "Show me parks where just those people see it, and uses no day" {
  tab = open_tale(:fair)
  play(tab, [deluge(50, 180)])
  expect read_leaves(tab, "Oona")
    .ends_with("lure just Tom, Bridie and Mossie, for a shower. {may_cost_the_tale}")
  tab.click("Show me")
  expect tab.count(css("dialog")) == 0
  expect heading(tab) == "Tom, Bridie and Mossie can see it"
  expect tab.is_visible("2 days left") and score(tab).ends_with(", 1 rainbow")
}

test "Show me chooses the spell too, and on a phone it brings the map back into view" {
  set_time_limit(120s)
  tab = open_game()
  tab.resize(390, 640)
  expect read_leaves(tab, "Quill").ends_with("lure just Gran and Declan, for a deluge.")
  expect tab.bounding_box(css(".map")).y < 0.0
  tab.click("Show me")
  expect tab.bounding_box(css(".map")).y >= 0.0
  expect tab.attribute("A deluge, 6 days", "aria-pressed") == "true"
  for step in ["Let it shine", "Skip ahead", "Welcome them home"] { tab.click(step) }
  expect tab.is_visible("Quill, fiddler, and born to it")
}

test "a reading that names no rainbow has nothing to show, though the tale can be won" {
  set_time_limit(120s)
  tab = open_tale(:bad_knee)
  play(tab, [shower(420, 480)])
  expect read_leaves(tab, "Bridie").contains("no single rainbow")
  expect not tab.is_visible("Show me")

  tab.click("Close")
  start_over(tab)
  play(tab, win_at_par(:bad_knee))
  expect heading(tab) == "Unstuck, and the knee is rested" and tab.is_visible("A pot of gold")
}

test "a double click on Show me does what one does, and a later click still parks the rainbow" {
  tab = open_game()
  tab.resize(1366, 768)
  expect read_leaves(tab, "Nuala").ends_with("lure just Gran, for a shower.")
  tab.double_click("Show me")
  expect heading(tab) == "Gran can see it" and score(tab).ends_with(", 0 rainbows")
  expect tab.attribute("A shower, 2 days", "aria-pressed") == "true"
  wait(1s)
  park(tab, 730, 300)
  expect heading(tab) == "Gran and Declan can see it"
}

test "a double click on Close leaves the rainbow where it was" {
  tab = open_game()
  tab.resize(1366, 768)
  tab.click("Nuala, at a loose end")
  tab.double_click("Close")
  expect tab.count(css("dialog")) == 0 and heading(tab) == "Gran can see it"
}

test "advice that may cost the tale says so, and on a phone it's in view with Show me" {
  set_time_limit(120s)
  tab = open_tale(:fair)
  tab.resize(390, 844)
  advice = "Tadhg is a born bell-ringer. One rainbow would do it: lure just Mossie, for a shower."
  expect read_leaves(tab, "Tadhg") == "{advice} {may_cost_the_tale}"
  page = tab.bounding_box(css("dialog"))
  for part in [css(".reading"), "Show me"] {
    box = tab.bounding_box(part)
    expect max(page.y, 0.0) <= box.y and box.y + box.height <= min(page.y + page.height, 844.0)
  }

  tab.click("Close")
  turn_to(tab, :ballystill)
  expect read_leaves(tab, "Tadhg") == advice
}

test "a player who is stuck is told to try Undo, but not once they've started over" {
  set_time_limit(3m)
  tab = open_tale(:bad_knee)
  play(tab, [shower(950, 560), shower(50, 180), shower(300, 480), soak(510, 610), shower(660, 180)])
  expect score(tab) == "6 of 10 in the right place, 5 rainbows" and tab.is_visible("Let it shine")
  for name in ["Gran", "Bridie", "Fergal", "Nuala"] {
    words = read_leaves(tab, name)
    expect words.ends_with("Lure nobody for {name}'s sake just now. {may_be_past_winning}")
    expect not tab.is_visible("Show me")
    tab.click("Close")
  }

  start_over(tab)
  for who in Villager.all {
    expect not read_leaves(tab, who.called).contains("Undo")
    tab.click("Close")
  }
}

test "under the faces, someone who pines is told from the idle, and has a way back" {
  set_time_limit(120s)
  tab = open_game()
  play(tab, [shower(722, 210), soak(500, 330)])
  expect score(tab) == "0 of 10 in the right place, 2 rainbows"
  badges = tab.texts(css(".villagers small"))
  expect [Villager.nuala, :tom, :bridie].map(who => badges[Int(who)]) == ["pining", "idle", "idle"]
  expect read_leaves(tab, "Nuala")
    == "Nuala is a born family tyrant. One rainbow would do it: lure just Gran, for a shower."
}

test "with nothing to undo, a reading doesn't suggest it, but still warns of its own advice" {
  set_time_limit(120s)
  tab = open_tale(:topsy_turvy)
  expect read_leaves(tab, "Quill")
    == "Quill is a born fiddler. The leaves see no single rainbow that would do it yet, within the tale's terms. The way is blocked by Declan and Oona. Lure nobody for Quill's sake just now."
  expect not tab.is_visible("Show me")
  tab.click("Close")
  expect read_leaves(tab, "Gran")
    == "Gran is a born shepherd. That takes 5 hours, with 1 to spare. As a first step, lure just Gran, for a soak. {may_cost_the_tale}"
  expect tab.is_visible("Show me")
}

test "once a villager's page is closed by Escape, the very next click parks the rainbow" {
  tab = open_game()
  tab.resize(1366, 768)
  tab.click("Nuala, at a loose end")
  tab.press("escape")
  wait(100ms)
  park(tab, 730, 300)
  expect heading(tab) == "Gran and Declan can see it"
}
