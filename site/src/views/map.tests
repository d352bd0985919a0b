import test_tabs { css, wait }
import ../helpers { color_on_map, heading, open_game, paint_at, park, point_on_map, scene, shine }
import ../rules/helpers as games { shower }

with test_tabs

const crock = "#2c2c35"
const gold = "#ffd23f"
const flame = "#f0782d"
const soot = "#2b2420"
const plain_sign = "#fdf8e9"
const red_sign = "#b3362b"
const gold_sign = "#ffd75e"
const bridies_coat = "#c9513f"
const mossies_coat = "#e39b2d"
const oonas_coat = "#d8678f"

test "the map shows a meadow under a sky" {
  tab = open_game()
  wait(500ms)
  sky = tab.color_at(css(".map canvas:first-child"), 5.0, 5.0)
  grass = tab.color_at(css(".map canvas:first-child"), 5.0, 300.0)
  expect sky.b > sky.g and grass.g > grass.b
}

test "the rainbow follows a drag, and stays where it's let go" {
  tab = open_game()
  expect heading(tab) == "Gran can see it"
  point_on_map(tab, 100.0, 320.0)
  tab.pointer_down()
  expect heading(tab) == "Oona can see it"
  point_on_map(tab, 260.0, 560.0)
  tab.pointer_up()
  point_on_map(tab, 730.0, 300.0)
  expect heading(tab) == "Bridie and Fergal can see it"
}

test "a rainbow that's parked in a tree is seen by nobody" {
  tab = open_game()
  park(tab, 635, 345)
  expect heading(tab) == "Nobody can see it from here"
}

test "Escape calls off a tow, and so does a touch that's canceled" {
  tab = open_game()
  point_on_map(tab, 100.0, 320.0)
  tab.pointer_down()
  tab.press("escape")
  point_on_map(tab, 260.0, 560.0)
  tab.pointer_up()
  expect heading(tab) == "Gran can see it"

  tab.finger_down(scene, 80.0, 260.0)
  expect heading(tab) == "Oona can see it"
  tab.cancel_touch()
  expect heading(tab) == "Gran can see it"
}

test "a second finger doesn't steal the rainbow" {
  tab = open_game()
  tab.finger_down(scene, 80.0, 260.0)
  tab.finger_down(scene, 600.0, 450.0, finger: 2)
  tab.finger_move(scene, 610.0, 450.0, finger: 2)
  expect heading(tab) == "Oona can see it"
}

test "the arrow keys tow it too, and it stops at the meadow's edge" {
  tab = open_game()
  park(tab, 980, 260)
  for _ in 0..3 { tab.press_in(scene, "right") }
  expect heading(tab) == "Quill can see it"
  for _ in 0..15 { tab.press_in(scene, "down") }
  expect heading(tab) == "Nobody can see it from here"
}

test "the light falls on open ground, and not behind a house or out of range" {
  tab = open_game()
  park(tab, 255, 320)
  wait(1s)
  is_lit =
    [(150.0, 350.0), (255.0, 470.0), (10.0, 350.0)].map(((x, y)) => color_on_map(tab, x, y).r > 200)
  expect is_lit == [true, false, false]
}

test "the rainbow can't be moved while it's being chased" {
  tab = open_game()
  tab.click("Let it shine")
  park(tab, 100, 320)
  tab.press_in(scene, "left")
  for step in ["Skip ahead", "Welcome them home", "Carry on"] { tab.click(step) }
  wait(2s)
  expect paint_at(tab, 727.0, 183.0) == crock
}

test "a seeker leaves her doorstep, her stand-in takes it, and a neglected forge goes out" {
  tab = open_game()
  park(tab, 260, 560)
  wait(1s)
  expect paint_at(tab, 317.0, 416.0) == bridies_coat
  expect paint_at(tab, 102.0, 563.0) == flame and paint_at(tab, 121.0, 596.0) == plain_sign

  tab.click("Let it shine")
  wait(4s)
  expect paint_at(tab, 317.0, 416.0) == mossies_coat
  expect paint_at(tab, 167.0, 571.0) == "clear"
  expect paint_at(tab, 102.0, 563.0) == soot and paint_at(tab, 121.0, 596.0) == red_sign
}

test "only those who can see the rainbow stand on gold" {
  tab = open_game()
  wait(1s)
  expect paint_at(tab, 644.0, 246.0) == gold and paint_at(tab, 149.0, 256.0) != gold
  park(tab, 100, 320)
  wait(1s)
  expect paint_at(tab, 644.0, 246.0) != gold and paint_at(tab, 149.0, 256.0) == gold
}

test "with reduced motion, the map jumps to each day, and a sign turns gold only once a talent is found" {
  tab = open_game()
  tab.set_reduced_motion(true)
  shine(tab, shower(730, 300))
  wait(600ms)
  expect paint_at(tab, 616.0, 256.0) == plain_sign
  tab.click("Skip ahead")
  wait(600ms)
  expect paint_at(tab, 616.0, 256.0) == gold_sign

  // Oona is still the shepherd, but she's shown at the post office, where she has just stepped in.
  expect paint_at(tab, 437.0, 591.0) == oonas_coat
}

test "Alt with the left arrow is the browser's Back, and doesn't tow the rainbow" {
  tab = open_game()
  park(tab, 260, 560)
  for _ in 0..5 { tab.press_in(scene, "alt+left") }
  expect heading(tab) == "Bridie and Fergal can see it"
}

test "an arrow tows it a step, or a small one with Shift, and not at all in a shortcut" {
  set_time_limit(120s)
  tab = open_game()
  var x = 714, y = 192
  for (held, step) in [("", 15), ("shift+", 2), ("alt+", 0), ("ctrl+", 0), ("meta+", 0)] {
    for (arrow, right, down) in [("left", -1, 0), ("down", 0, 1), ("right", 1, 0), ("up", 0, -1)] {
      tab.press_in(scene, "{held}{arrow}")
      (x, y) = (x + right * step, y + down * step)
      tab.click("Let it shine")
      expect (tab.stored(:local, "ballystill") else "").contains("\"x\":{x},\"y\":{y}")
      tab.click("Undo")
    }
  }
}

// These windows have no scroll bar. With one, they would be 332, 331 and 320 wide.
test "a small map is drawn whole, and the pot of gold lands under the pointer" {
  set_time_limit(120s)
  tab = open_game()
  for (width, height) in [(317, 700), (316, 700), (305, 568)] {
    tab.resize(width, height)
    tab.reload()
    wait(1s)
    expect paint_at(tab, 317.0, 416.0) == bridies_coat and paint_at(tab, 102.0, 563.0) == flame
    park(tab, 200, 600)
    wait(2s)
    expect heading(tab) == "Fergal can see it" and paint_at(tab, 200.0, 590.0) == crock
  }
}
