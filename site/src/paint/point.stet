import ../rules/sight { Spot }

// A place on the map, for drawing. The rules use whole numbers, but a walk needs the fractions.
pub data Point { x: F64 = 0.0, y: F64 = 0.0 }
pub Point is vector

pub fn point_at(spot: Spot) -> Point { Point { x: F64(spot.x), y: F64(spot.y) } }

pub fn Point.length(self) -> F64 { @x.hypot(@y) }

pub fn Point.shifted(self, right: F64, down: F64) -> Point { Point { x: @x + right, y: @y + down } }

// Moves at most `step` toward `goal`.
pub fn Point.toward(self, goal: Point, step: F64) -> Point {
  gap = goal - self
  if gap.length() <= step { goal } else { self + gap * (step / gap.length()) }
}

expect Point {}.toward(Point { x: 30.0, y: 40.0 }, 5.0) == Point { x: 3.0, y: 4.0 }
expect Point {}.toward(Point { x: 3.0 }, 5.0) == Point { x: 3.0 }
