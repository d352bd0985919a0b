import test_tabs { css, wait }
import ../helpers { color_on_map, heading, open_game, park, point_on_map, scene }

with test_tabs

test "the map shows a meadow under a sky" {
  tab = open_game()
  wait(500ms)
  sky = tab.color_at(css(".map canvas:first-child"), 5.0, 5.0)
  grass = tab.color_at(css(".map canvas:first-child"), 5.0, 300.0)
  expect sky.b > sky.g and grass.g > grass.b
}

test "the rainbow follows a drag, and stays where it's let go" {
  tab = open_game()
  expect heading(tab) == "Gran can see it"
  point_on_map(tab, 100.0, 320.0)
  tab.pointer_down()
  expect heading(tab) == "Oona can see it"
  point_on_map(tab, 260.0, 560.0)
  tab.pointer_up()
  point_on_map(tab, 730.0, 300.0)
  expect heading(tab) == "Bridie and Fergal can see it"
}

test "a rainbow that's parked in a tree is seen by nobody" {
  tab = open_game()
  park(tab, 635.0, 345.0)
  expect heading(tab) == "Nobody can see it from here"
}

test "Escape calls off a tow, and so does a touch that's canceled" {
  tab = open_game()
  point_on_map(tab, 100.0, 320.0)
  tab.pointer_down()
  tab.press("escape")
  point_on_map(tab, 260.0, 560.0)
  tab.pointer_up()
  expect heading(tab) == "Gran can see it"

  tab.finger_down(scene, 80.0, 260.0)
  expect heading(tab) == "Oona can see it"
  tab.cancel_touch()
  expect heading(tab) == "Gran can see it"
}

test "a second finger doesn't steal the rainbow" {
  tab = open_game()
  tab.finger_down(scene, 80.0, 260.0)
  tab.finger_down(scene, 600.0, 450.0, finger: 2)
  tab.finger_move(scene, 610.0, 450.0, finger: 2)
  expect heading(tab) == "Oona can see it"
}

test "the arrow keys tow it too, and it stops at the meadow's edge" {
  tab = open_game()
  park(tab, 980.0, 260.0)
  for _ in 0..3 { tab.press_in(scene, "right") }
  expect heading(tab) == "Quill can see it"
  for _ in 0..15 { tab.press_in(scene, "down") }
  expect heading(tab) == "Nobody can see it from here"
}

test "the light falls on open ground, and not behind a house or out of range" {
  tab = open_game()
  park(tab, 255.0, 320.0)
  wait(1s)
  is_lit =
    [(150.0, 350.0), (255.0, 470.0), (10.0, 350.0)].map(((x, y)) => color_on_map(tab, x, y).r > 200)
  expect is_lit == [true, false, false]
}

test "the rainbow can't be moved while it's being chased" {
  tab = open_game()
  tab.click("Let it shine")
  park(tab, 100.0, 320.0)
  tab.press_in(scene, "left")
  for step in ["Skip ahead", "Welcome them home", "Carry on"] { tab.click(step) }
  wait(2s)
  crock = color_on_map(tab, 727.0, 183.0)
  expect (crock.r, crock.g, crock.b) == (0x2c, 0x2c, 0x35)
}

test "a seeker leaves her doorstep, and a neglected duty's sign turns red" {
  tab = open_game()
  park(tab, 260.0, 560.0)
  wait(1s)
  apron = color_on_map(tab, 317.0, 416.0)
  expect (apron.r, apron.g, apron.b) == (0xc9, 0x51, 0x3f)
  expect color_on_map(tab, 121.0, 596.0).g > 240

  tab.click("Let it shine")
  wait(4s)
  waistcoat = color_on_map(tab, 317.0, 416.0)
  expect (waistcoat.r, waistcoat.g, waistcoat.b) == (0xe3, 0x9b, 0x2d)
  expect color_on_map(tab, 167.0, 571.0).a == 0
  sign = color_on_map(tab, 121.0, 596.0)
  expect (sign.r, sign.g, sign.b) == (0xb3, 0x36, 0x2b)
}
