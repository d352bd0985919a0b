// The pool of light that shows from where the rainbow's end can be seen.
import browser
import math { tau }
import ../rules/land
import ../rules/sight { sight_range }
import ./brush { Brush }
import ./ground
import ./point { Point, point_at }

const range = F64(sight_range)
const rays = 360

// How far light goes from `end` in a direction, whose length is 1, before something stops it.
fn reach(end: Point, direction: Point) -> F64 {
  var nearest = range
  for obstacle in land.obstacles {
    (gap, radius) = (point_at(obstacle.center) - end, F64(obstacle.radius))
    if gap.x * gap.x + gap.y * gap.y < radius * radius { return 0.0 }
    along = gap.x * direction.x + gap.y * direction.y
    aside = gap.x * direction.y - gap.y * direction.x
    if along > 0.0 and aside.abs() < radius {
      nearest = min(nearest, along - (radius * radius - aside * aside).sqrt())
    }
  }

  nearest
}

pub fn outline(end: Point) -> List<Point> {
  List.filled_by(rays, ray => {
    angle = F64(ray) * tau / F64(rays)
    direction = Point { x: angle.cos(), y: angle.sin() }
    end + direction * reach(end, direction)
  })
}

// The meadow is gilded inside the outline, and overcast outside it.
pub fn draw(brush: Brush, end: Point) {
  pen = brush.pen
  pen.save()
  pen.begin_path()
  pen.rect(0, ground.horizon, ground.width, ground.height)
  pen.clip()

  pen.begin_path()
  for corner in outline(end) { pen.line_to(corner.x, corner.y) }
  pen.close_path()
  glow = pen.create_radial_gradient(end.x, end.y, 10, end.x, end.y, range)
  glow.add_color_stop(0, "rgb(255 244 170 / 0.8)")
  glow.add_color_stop(1, "rgb(255 228 110 / 0.4)")
  pen.fill_style = glow
  pen.fill()
  brush.stroke(1.5, "rgb(255 247 200 / 0.85)")

  pen.rect(0, 0, ground.width, ground.height)
  pen.fill_style = "rgb(20 60 70 / 0.13)"
  pen.fill(:evenodd)
  pen.restore()
}
