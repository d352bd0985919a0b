fn plate_at(left: F64, top: F64) -> Rect { Rect { left, top, width: 100.0, height: 40.0 } }

test "a plate stays where it's wanted if that's clear, and otherwise moves as little as it can" {
  sign = plate_at(500.0, 300.0)
  expect room_near(plate_at(400.0, 300.0), [sign]) == plate_at(400.0, 300.0)
  expect room_near(plate_at(420.0, 300.0), [sign]) == plate_at(398.0, 300.0)
  expect room_near(plate_at(500.0, 292.0), [sign]) == plate_at(500.0, 258.0)
}

test "a plate isn't pushed off the map to find room" {
  expect room_near(plate_at(896.0, 2.0), [plate_at(896.0, 10.0)]) == plate_at(896.0, 52.0)
  everywhere = Rect { left: 0.0, top: 0.0, width: 1000.0, height: 660.0 }
  expect room_near(plate_at(500.0, 300.0), [everywhere]) is none
}

fn face_at(left: F64, top: F64) -> Rect { Rect { left, top, width: 24.0, height: 24.0 } }

const speaker = Point { x: 550.0, y: 348.0 }

test "a bubble moves off a face, and so does its tail" {
  wanted = plate_at(500.0, 300.0)
  expect room_for_bubble(wanted, speaker, [], [face_at(600.0, 300.0)]) == wanted
  expect room_for_bubble(wanted, speaker, [], [face_at(490.0, 310.0)]) == plate_at(516.0, 300.0)

  // This plate is clear of the face, but its tail would come down across it.
  expect room_for_bubble(plate_at(500.0, 260.0), speaker, [], [face_at(552.0, 296.0)])
    == plate_at(450.0, 260.0)
}

test "a bubble covers a face only where there's no other room, and never covers words" {
  sign = plate_at(500.0, 300.0)
  crowd = Rect { left: 0.0, top: 0.0, width: 1000.0, height: 660.0 }
  expect room_for_bubble(plate_at(500.0, 292.0), speaker, [sign], [crowd]) == plate_at(500.0, 258.0)
}

test "a triangle is apart from a face that's only within its bounds" {
  triangle: List<Point> = [Point {}, Point { x: 100.0 }, Point { y: 100.0 }]
  for corners in [triangle, triangle.reversed()] {
    expect face_at(50.0, 50.0).is_apart_from_triangle(corners)
    expect face_at(100.0, -10.0).is_apart_from_triangle(corners)
    expect not face_at(49.0, 50.0).is_apart_from_triangle(corners)
    expect not face_at(10.0, 10.0).is_apart_from_triangle(corners)
  }
}
