// Why a line of sight is blocked just when it passes through an obstacle.
part of sight

// Whether the point that's `step` out of `steps` of the way from `eye` to `target` is inside the
// obstacle. Everything is multiplied by `steps`, to keep it whole.
spec fn is_inside(obstacle: Obstacle, eye: Spot, target: Spot, step: Int, steps: Int) -> Bool {
  x = (target.x - eye.x) * step - (obstacle.center.x - eye.x) * steps
  y = (target.y - eye.y) * step - (obstacle.center.y - eye.y) * steps
  x * x + y * y < obstacle.radius * obstacle.radius * steps * steps
}

// Nobody sees through anything: no point on a line of sight is inside any obstacle.
pub proof fn nothing_is_seen_through(
  eye: Spot,
  target: Spot,
  obstacles: [Obstacle],
  step: Int,
  steps: Int,
) {
  require 0 <= step <= steps and can_see(eye, target, obstacles)
  claim every obstacle in obstacles { not is_inside(obstacle, eye, target, step, steps) }

  prove every obstacle in obstacles { not is_inside(obstacle, eye, target, step, steps) } by {
    clear_line_misses(obstacle, eye, target, step, steps)
  }
}

// Nor is anyone's view blocked by nothing: a line that's called blocked has a point in the
// obstacle.
pub proof fn blocked_line_meets(obstacle: Obstacle, eye: Spot, target: Spot) {
  require obstacle.blocks(eye, target)
  claim any steps: Int {
    steps > 0 and any step in 0..=steps { is_inside(obstacle, eye, target, step, steps) }
  }

  (run, rise) = (target.x - eye.x, target.y - eye.y)
  (right, down) = (obstacle.center.x - eye.x, obstacle.center.y - eye.y)
  (length, along) = (run * run + rise * rise, right * run + down * rise)
  if along <= 0 {
    prove is_inside(obstacle, eye, target, 0, 1)
  } else if along >= length {
    prove is_inside(obstacle, eye, target, 1, 1)
  } else {
    square_point_is_inside(run, rise, right, down, obstacle.radius * obstacle.radius)
    prove is_inside(obstacle, eye, target, along, length)
  }
}

// The point that's square to the center is `along` out of `length` of the way.
proof fn square_point_is_inside(run: Int, rise: Int, right: Int, down: Int, limit: Int) {
  spec length = run * run + rise * rise
  spec along = right * run + down * rise
  spec aside = right * rise - down * run
  spec x = run * along - right * length
  spec y = rise * along - down * length

  require length > 0 and aside * aside < limit * length

  claim x * x + y * y < limit * length * length

  // It lies straight to the side of the center.
  prove x == -rise * aside and y == run * aside
}

proof fn clear_line_misses(obstacle: Obstacle, eye: Spot, target: Spot, step: Int, steps: Int) {
  require 0 <= step <= steps and not obstacle.blocks(eye, target)
  claim not is_inside(obstacle, eye, target, step, steps)

  (run, rise) = (target.x - eye.x, target.y - eye.y)
  (right, down) = (obstacle.center.x - eye.x, obstacle.center.y - eye.y)
  nearest_is_nearest(run, rise, right, down, obstacle.radius * obstacle.radius, step, steps)
}

// The algebra behind that, with the eye at the origin.
proof fn nearest_is_nearest(
  run: Int,
  rise: Int,
  right: Int,
  down: Int,
  limit: Int,
  step: Int,
  steps: Int,
) {
  spec length = run * run + rise * rise
  spec along = right * run + down * rise
  spec aside = right * rise - down * run
  spec at_eye = right * right + down * down
  spec at_target = (right - run) * (right - run) + (down - rise) * (down - rise)
  spec x = run * step - right * steps
  spec y = rise * step - down * steps

  require 0 <= step <= steps
  require if along <= 0 {
    at_eye >= limit
  } else if along >= length {
    at_target >= limit
  } else {
    aside * aside >= limit * length
  }

  claim x * x + y * y >= limit * steps * steps

  if along <= 0 {
    // Every step leads away from the center.
    prove x * x + y * y == at_eye * steps * steps + length * step * step - 2 * along * step * steps

    // The eye is outside the circle, and the other two terms are never negative.
    prove at_eye * steps * steps >= limit * steps * steps
  } else if along >= length {
    spec slack = 2 * along * steps - length * (steps + step)

    // Every step leads toward the center, so no point is nearer than the target.
    prove x * x + y * y == at_target * steps * steps + (steps - step) * slack
    prove slack >= 0
    prove (steps - step) * slack >= 0
  } else {
    spec past = length * step - along * steps

    // This is Pythagoras, about the point that's square to the center.
    prove length * (x * x + y * y) == past * past + aside * aside * steps * steps
    prove aside * aside * steps * steps >= limit * length * steps * steps
    prove length * (x * x + y * y) >= length * (limit * steps * steps)
  }
}
