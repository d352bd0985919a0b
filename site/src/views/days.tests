import test_tabs { BrowserTab, css, wait }
import ../helpers { heading, open_game, open_tale, park, play, play_to_last_day, shine }
import ../rules/helpers as games { deluge, shower, soak }
import ../rules/telling { Telling }

with test_tabs

test "the days pass by themselves, and the last one waits" {
  tab = open_game()
  tab.click("A shower, 2 days")
  tab.click("Let it shine")
  expect heading(tab) == "Gran set off after the gold"
  expect tab.texts(css(".day h3")) == ["Setting out"]
  wait(12s)
  expect tab.texts(css(".day h3")) == ["Setting out", "Day 1", "Day 2"]
  expect tab.texts(css(".day strong")) == ["Nuala steps in", "Nuala finds a talent!"]
  expect tab.has_text(css(".small-news"), "Gran has told the rainbow to stand still")
  expect tab.is_visible("Welcome them home")
}

test "the diary tells of neglect, and of a stand-in who digs in without any talent" {
  tab = open_game()
  park(tab, 260, 560)
  tab.click("Let it shine")
  tab.click("Skip ahead")
  expect tab.texts(css(".day h3")) == ["Setting out", "Day 1", "Day 2", "Day 3", "Day 4"]
  expect tab.texts(css(".day strong"))
    == ["Mossie steps in", "Neglected", "Mossie is no born baker", "Mossie digs in"]
}

test "the diary follows a gap from one villager to the next" {
  tab = open_game()
  play_to_last_day(tab, shower(730, 300))
  expect tab.texts(css(".day:last-child strong"))
    == ["Mossie finds a talent!", "Nuala finds a talent!", "Tadhg steps in", "Oona steps in"]
  expect tab.texts(css(".day:last-child .ordinary small"))
    == ["🔔 Bell-ringer, left by Mossie", "✉️ Postie, left by Mossie"]
}

test "a quiet chase has small news on every day, of its seeker first" {
  tab = open_game()
  play_to_last_day(tab, deluge(470, 160))
  expect heading(tab) == "Nuala set off after the gold"
  rain = "It rains a little, in a friendly sort of way."
  hen = "Somebody's hen has got into somebody else's kitchen."
  expect tab.texts(css(".day .small-news")) == [
    "No duty is left behind.",
    "Out on the hills, Nuala has eaten a whole meal sitting down.",
    rain,
    hen,
    "The gold is always one field further on.",
    rain,
    hen,
  ]
}

test "a day lasts longer for its cards, and longer again for a fifth talent" {
  set_time_limit(120s)
  tab = open_game()
  play(tab, [shower(691, 402), deluge(296, 354)])
  shine(tab, soak(328, 636))
  for day, (cards, time) in [(5, 8s), (0, 3s), (7, 8s), (0, 3s)] {
    expect tab.count(css(".day:last-child li")) == cards
    wait(time - 1ms)
    expect tab.count(css(".day")) == day + 1
    wait(1ms)
    expect tab.count(css(".day")) == day + 2
  }

  expect tab.texts(css(".day:nth-child(3) .golden strong"))
    == ["Gran", "Tadhg", "Tom", "Bridie", "Oona"].map(name => "{name} finds a talent!")
}

test "a day has time for each landmark, even with talents, other cards and a broken promise" {
  set_time_limit(120s)
  plans = [deluge(196, 520), shower(246, 470), deluge(605, 521)]
  chase = Telling(:wedding, plans).chases[2]
  tab = open_tale(:wedding)
  play(tab, plans[..2])
  shine(tab, plans[2])

  var is_limit_reached = false
  for day in 0..=chase.last_day() {
    (found, allowed) = (tab.count(css(landmarks_of(day))), pace.most_landmarks(chase, day))
    expect tab.count(css(".day")) == day + 1 and found <= allowed
    if found == allowed { is_limit_reached = true }
    wait(pace.time_to_read(chase, day))
  }

  expect is_limit_reached
}

test "a rainbow that nobody can see can't be wasted" {
  tab = open_game()
  expect tab.is_enabled("Let it shine")
  park(tab, 635, 345)
  expect tab.is_disabled("Let it shine")
}

test "a double click doesn't skip the chase" {
  tab = open_game()
  tab.double_click("Let it shine")
  expect tab.texts(css(".day h3")) == ["Setting out"]
}

const news = css(".day :is(h3, .golden strong, .breach)")

// Touches nothing until well into the last day. Gives the headings, the talents and the broken
// promise that stayed in view for a whole second, in a window that's this tall.
fn watch(tab: BrowserTab, height: Int) -> List<Text> {
  var seen = List<Text>(), looks_in_a_row = Map<Text, Int>(), looks_at_last_day = 0
  while looks_at_last_day < 32 {
    leaf = tab.bounding_box(css(".leaf"))
    (top, bottom) = (max(leaf.y, 0.0), min(leaf.y + leaf.height, F64(height)))
    texts = tab.texts(news)
    for i, box in tab.bounding_boxes(news) {
      edit looks = looks_in_a_row.get_or_insert(texts[i], 0)
      looks = if top <= box.y and box.y + box.height <= bottom { looks + 1 } else { 0 }
      if looks == 5 and not seen.has(texts[i]) { seen.push(texts[i]) }
    }

    if tab.is_visible("Welcome them home") { looks_at_last_day += 1 }
    wait(250ms)
  }

  seen
}

fn open_window(width: Int, height: Int) -> BrowserTab {
  tab = open_game()
  tab.set_frame_rate(1)
  tab.resize(width, height)
  tab
}

test "on a phone, both of a day's talents are seen, and so are those of two more days" {
  set_time_limit(120s)
  tab = open_window(390, 844)
  shine(tab, shower(730, 300))
  expect watch(tab, 844)
    == ["Setting out", "Day 1", "Day 2", "Mossie finds a talent!", "Nuala finds a talent!"]
  tab.click("Two more days")
  expect watch(tab, 844)
    .ends_with(["Day 3", "Day 4", "Tadhg finds a talent!", "Oona finds a talent!"])
}

test "on a laptop, a day's talents are seen before the next day takes their place" {
  set_time_limit(120s)
  tab = open_window(1366, 768)
  shine(tab, soak(450, 500))
  expect watch(tab, 768) == [
    "Setting out",
    "Day 1",
    "Day 2",
    "Tadhg finds a talent!",
    "Oona finds a talent!",
    "Day 3",
    "Day 4",
  ]
}

test "every talent is seen on a day that's taller than the notebook" {
  set_time_limit(120s)
  tab = open_window(390, 844)
  shine(tab, shower(525, 410))
  expect heading(tab) == "Gran, Tom, Bridie, Mossie and Nuala set off after the gold"
  expect watch(tab, 844) == [
    "Setting out",
    "Day 1",
    "Day 2",
    "Tadhg finds a talent!",
    "Declan finds a talent!",
    "Oona finds a talent!",
  ]
}

test "a tall day ends on its last card, unless the player has scrolled back to read" {
  set_time_limit(120s)
  tab = open_window(390, 844)
  shine(tab, shower(525, 410))
  (first_day, days_end) = (css(".day:first-child"), css(".day:last-child li:last-child"))
  wait(7s)
  expect not is_below_the_fold(tab, days_end)

  wait(5s)
  expect is_below_the_fold(tab, days_end)
  tab.scroll_by(css(".leaf"), 0.0, -200.0)
  read_from = tab.bounding_box(first_day).y
  wait(8s)
  expect tab.bounding_box(first_day).y == read_from
}

test "the diary doesn't pull a short window away from the map" {
  set_time_limit(120s)
  tab = open_window(320, 568)
  shine(tab, shower(525, 410))
  tab.scroll_by(css(".next"), 0.0, -1000.0)
  wait(20s)
  expect tab.is_visible("Welcome them home") and tab.bounding_box(css(".masthead")).y == 0.0
}

// Whether the leaf would have to be scrolled down to show all of this.
fn is_below_the_fold(tab: BrowserTab, target: Str) -> Bool {
  (leaf, box) = (tab.bounding_box(css(".leaf")), tab.bounding_box(target))
  box.y + box.height > leaf.y + leaf.height
}
