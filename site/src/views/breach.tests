import test_tabs { css }
import ../helpers { heading, open_tale, park, play, play_to_last_day, turn_to }
import ../rules/helpers as games { shower, soak }

with test_tabs

const notices = css(".breach")
const marked_days = css(".day:has(.breach) h3")

test "the forecast warns of neglect that would break the promise, but the rainbow may shine" {
  tab = open_tale(:bread_and_iron)
  park(tab, 440, 410)
  expect tab.texts(notices) == ["This would break your promise: the bakery would be neglected."]
  for step in ["A shower, 2 days", "Let it shine", "Skip ahead"] { tab.click(step) }

  // The bakery is neglected on every day, and only the first is marked.
  expect tab.texts(notices) == ["Your promise is broken: the bakery was neglected."]
  expect tab.texts(marked_days) == ["Setting out"]

  turn_to(tab, :ballystill)
  park(tab, 440, 410)
  expect tab.count(notices) == 0
}

test "the forecast warns that Fergal would set out, and on a small phone that's in sight" {
  tab = open_tale(:bad_knee)
  tab.resize(320, 640)
  expect tab.count(notices) == 0
  park(tab, 290, 590)
  expect tab.texts(notices) == ["This would break your promise: Fergal would set out."]
  (leaf, warning) = (tab.bounding_box(css(".leaf")), tab.bounding_box(notices))
  expect leaf.y <= warning.y and warning.y + warning.height <= leaf.y + leaf.height
}

test "a later break isn't foretold, and is marked on its day while the chase runs on" {
  tab = open_tale(:bread_and_iron)
  for plan in [shower(740, 250), soak(280, 610)] {
    park(tab, plan.end.x, plan.end.y)
    expect tab.count(notices) == 0
    play(tab, [plan])
  }

  park(tab, 450, 550)
  expect tab.count(notices) == 0
  tab.click("Let it shine")
  expect tab.count(notices) == 0
  tab.click("Skip ahead")
  expect tab.texts(marked_days) == ["Day 4"]
  tab.click("Welcome them home")
  expect heading(tab).ends_with("came home with no gold") and tab.count(notices) == 0

  tab.click("Chronicle")
  tab.click(css("details:last-child summary"))
  expect tab.texts(marked_days) == ["Day 4"]
}

test "the promise has to hold on the extra days, and a break before them stays where it was" {
  set_time_limit(120s)
  tab = open_tale(:bread_and_iron)
  play_to_last_day(tab, shower(440, 410))
  for step in ["Two more days", "Skip ahead"] { tab.click(step) }
  expect tab.texts(marked_days) == ["Setting out"]
  tab.click("Undo")

  play(tab, [shower(740, 250), soak(280, 610)])
  play_to_last_day(tab, shower(450, 550))
  tab.click("Two more days")
  expect tab.count(notices) == 0
  tab.click("Skip ahead")
  expect tab.texts(marked_days) == ["Day 4"]
  for step in ["Welcome them home", "Carry on"] { tab.click(step) }
  expect heading(tab) == "The tale is lost"
}
