const oak = Obstacle { center: Spot { x: 200, y: 100 }, radius: 20 }

fn at(x: Across, y: Down) -> Spot { Spot { x, y } }

test "sight reaches just as far as its range" {
  expect can_see(at(0, 0), at(138, 184), [])  // That's exactly 230 away.
  expect not can_see(at(0, 0), at(139, 184), [])
}

test "a tree hides what's behind it or in it, and not what's in front or beside" {
  expect not can_see(at(100, 100), at(300, 100), [oak])
  expect not can_see(at(100, 100), at(190, 100), [oak])
  expect can_see(at(100, 100), at(175, 100), [oak])
  expect can_see(at(230, 100), at(300, 100), [oak])
  expect can_see(at(100, 120), at(300, 120), [oak])
  expect not can_see(at(100, 119), at(300, 119), [oak])
}

type Near = Int where 140 <= it <= 260

// This measures the line in another way than the proofs do.
test "a blocked line does pass through the tree" (x1: Near, y1: Near, x2: Near, y2: Near) {
  (eye, target) = (at(x1, y1 - 100), at(x2, y2 - 100))
  if not oak.blocks(eye, target) { return }

  var nearest = F64.infinity()
  for step in 0..=400 {
    part = F64(step) / 400.0
    (x, y) = (F64(x1) + F64(x2 - x1) * part, F64(y1) + F64(y2 - y1) * part)
    nearest = min(nearest, (x - 200.0).hypot(y - 200.0))
  }

  expect nearest < 20.01
}
