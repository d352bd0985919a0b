import ../rules/sight { Spot, can_see }

type Offset = Int where -240 <= it <= 240

// The light is worked out with rays and floats, and the rule with whole numbers, so they could
// disagree. A fraction of a unit at the edge is left for rounding.
test "the light reaches just the places that can see the rainbow" (
  end: Spot,
  right: Offset,
  down: Offset,
) {
  x = sight.Across.of(end.x + right) else return
  y = sight.Down.of(end.y + down) else return
  gap = Point { x: F64(right), y: F64(down) }
  if gap.length() == 0.0 { return }

  lit_for = reach(point_at(end), gap * (1.0 / gap.length()))
  if can_see(Spot { x, y }, end, land.obstacles) {
    expect gap.length() <= lit_for + 0.001 or is_grazing(point_at(end), gap)
  } else {
    expect gap.length() >= lit_for - 0.001
  }
}

// A line that exactly touches an obstacle is clear, but rounding may put its ray a hair inside.
fn is_grazing(end: Point, gap: Point) -> Bool {
  land.obstacles.any(obstacle => {
    center = point_at(obstacle.center) - end
    aside = (center.x * gap.y - center.y * gap.x).abs() / gap.length()
    aside.is_near(F64(obstacle.radius), 0.000001)
  })
}
