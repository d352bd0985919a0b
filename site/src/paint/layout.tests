fn plate_at(left: F64, top: F64) -> Rect { Rect { left, top, width: 100.0, height: 40.0 } }

test "a plate stays where it's wanted if that's clear, and otherwise moves as little as it can" {
  sign = plate_at(500.0, 300.0)
  expect room_near(plate_at(400.0, 300.0), [sign]) == plate_at(400.0, 300.0)
  expect room_near(plate_at(420.0, 300.0), [sign]) == plate_at(398.0, 300.0)
  expect room_near(plate_at(500.0, 292.0), [sign]) == plate_at(500.0, 258.0)
}

test "a plate isn't pushed off the map to find room" {
  expect room_near(plate_at(896.0, 2.0), [plate_at(896.0, 10.0)]) == plate_at(896.0, 52.0)
  everywhere = Rect { left: 0.0, top: 0.0, width: 1000.0, height: 660.0 }
  expect room_near(plate_at(500.0, 300.0), [everywhere]) is none
}
