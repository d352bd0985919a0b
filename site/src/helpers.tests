import test_tabs { BrowserTab, TestColor, css, open_blank_tab }
import ./rules/chase { Plan }
import ./rules/tales { Tale }

pub const scene = css("#scene")

// Every frame has to be painted, so the tests ask for few of them.
pub fn open_game() -> BrowserTab {
  tab = open_blank_tab()
  tab.set_frame_rate(4)
  tab.visit("/")
  tab
}

pub fn open_tale(tale: Tale) -> BrowserTab {
  tab = open_game()
  turn_to(tab, tale)
  tab
}

pub fn turn_to(tab: BrowserTab, tale: Tale) {
  tab.click("Tales")
  tab.click("Open {tale.title}")
}

// What the book says of a tale's progress, its par and its best.
pub fn in_the_book(tab: BrowserTab, tale: Tale) -> Text {
  tab.click("Tales")
  marks = tab.texts(css(".tale-{tale.name} :is(.progress, .marks > span)")).join(" | ")
  tab.click("Close")
  marks
}

// These take the map's own units, whatever size it's shown at.
pub fn point_on_map(tab: BrowserTab, x: F64, y: F64) {
  scale = tab.bounding_box(scene).width / 1000.0
  tab.point_at(scene, x * scale, y * scale)
}

// Gives a color as it's written in the drawing code, or "clear" where only the backdrop shows.
pub fn paint_at(tab: BrowserTab, x: F64, y: F64) -> Text {
  color = color_on_map(tab, x, y)
  if color.a == 0 { "clear" } else { "#{color.r.hex(2)}{color.g.hex(2)}{color.b.hex(2)}" }
}

pub fn color_on_map(tab: BrowserTab, x: F64, y: F64) -> TestColor {
  scale = tab.bounding_box(scene).width / 1000.0
  tab.color_at(scene, x * scale, y * scale)
}

pub fn park(tab: BrowserTab, x: Int, y: Int) {
  point_on_map(tab, F64(x), F64(y))
  tab.pointer_down()
  tab.pointer_up()
}

pub fn heading(tab: BrowserTab) -> Text { tab.texts(css(".notebook h2")).join(" | ") }

// Each of these plays a rainbow one step further than the one before it does.
pub fn shine(tab: BrowserTab, plan: Plan) {
  park(tab, plan.end.x, plan.end.y)
  tab.click("{plan.spell.title}, {plan.spell.days} days")
  tab.click("Let it shine")
}

pub fn play_to_last_day(tab: BrowserTab, plan: Plan) {
  shine(tab, plan)
  tab.click("Skip ahead")
}

pub fn play_to_homecoming(tab: BrowserTab, plan: Plan) {
  play_to_last_day(tab, plan)
  tab.click("Welcome them home")
}

pub fn play(tab: BrowserTab, plans: [Plan]) {
  for plan in plans {
    play_to_homecoming(tab, plan)
    tab.click("Carry on")
  }
}

pub fn start_over(tab: BrowserTab) {
  for step in ["Start over", "Wipe it"] { tab.click(step) }
}

pub fn score(tab: BrowserTab) -> Text { tab.texts(css(".score > span")).join(", ") }
