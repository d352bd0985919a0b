// The backdrop, which never changes: sky, hills, meadow, lanes and the lough.
import browser
import ../rules/sight { map_height, map_width }
import ./brush { Brush, scatter }

pub const width = F64(map_width)
pub const height = F64(map_height)

// The meadow begins here, and above it are the far hills.
pub const horizon = 138.0

// The middle of the gap in the hedge, where the lane leaves for the hills.
pub const gap_x = 478.0

pub fn draw(brush: Brush) {
  wash(brush, 0.0, horizon, "#8fbfdc", "#eef3dc")
  ridge(brush, 84.0, 24.0, 0.011, "#9db4c4")
  ridge(brush, 104.0, 13.0, 0.017, "#86ab9c")
  ridge(brush, 119.0, 4.0, 0.013, "#7cae72")
  wash(brush, horizon, height, "#8dbd6c", "#6aa650")
  hedgerow(brush)
  patches(brush)
  flowers(brush)
  lanes(brush)
  lough(brush)
}

fn wash(brush: Brush, top: F64, bottom: F64, upper: Str, lower: Str) {
  gradient = brush.pen.create_linear_gradient(0, top, 0, bottom)
  gradient.add_color_stop(0, upper)
  gradient.add_color_stop(1, lower)
  brush.pen.fill_style = gradient
  brush.pen.fill_rect(0, top, width, bottom - top)
}

fn ridge(brush: Brush, level: F64, swell: F64, frequency: F64, color: Str) {
  var outline: List<(F64, F64)> = [(width, horizon + 1.0), (0.0, horizon + 1.0)]
  for step in 0..=100 {
    x = F64(step) * width / 100.0
    wave = (x * frequency + level).sin() + 0.4 * (x * frequency * 2.3).sin()
    outline.push((x, level + swell * wave))
  }

  brush.shape(outline, color)
}

fn hedgerow(brush: Brush) {
  for n in 0..112 {
    x = F64(n) * 9.0
    if (x - gap_x).abs() < 24.0 { continue }
    color = if n % 3 == 0 { "#5f9658" } else { "#6aa05e" }
    brush.oval(x, horizon + scatter(n) * 3.0, 8.0, 3.5 + scatter(n + 200) * 3.5, color)
  }
}

fn patches(brush: Brush) {
  for n in 0..46 {
    size = 30.0 + scatter(n + 300) * 60.0
    color = if n % 2 == 0 { "rgb(225 235 130 / 0.11)" } else { "rgb(40 110 60 / 0.07)" }
    brush.oval(scatter(n + 400) * width, 190.0 + scatter(n + 500) * 470.0, size, size * 0.36, color)
  }
}

// Each lane is a start, a point that it bends toward, and an end.
const lane_curves: List<((F64, F64), (F64, F64), (F64, F64))> = [
  ((gap_x, 143.0), (440.0, 220.0), (462.0, 292.0)),
  ((462.0, 292.0), (480.0, 350.0), (495.0, 410.0)),
  ((-10.0, 300.0), (220.0, 262.0), (462.0, 292.0)),
  ((462.0, 292.0), (760.0, 270.0), (1010.0, 316.0)),
  ((-10.0, 500.0), (240.0, 476.0), (495.0, 436.0)),
  ((495.0, 436.0), (760.0, 500.0), (1010.0, 428.0)),
  ((520.0, 440.0), (630.0, 520.0), (655.0, 670.0)),
  ((-10.0, 590.0), (380.0, 676.0), (645.0, 606.0)),
]

fn lanes(brush: Brush) {
  beyond_the_gap = [(-9.0, 144.0), (12.0, 126.0), (34.0, 118.0), (18.0, 129.0), (9.0, 144.0)]
  brush.shape(beyond_the_gap.map(((right, y)) => (gap_x + right, y)), "#dfcd9b")
  for layer in [(22.0, "#b5b072"), (16.0, "#dfcd9b")] {
    for (start, bend, end) in lane_curves {
      brush.pen.begin_path()
      brush.pen.move_to(start.0, start.1)
      brush.pen.quadratic_curve_to(bend.0, bend.1, end.0, end.1)
      brush.stroke(layer.0, layer.1)
    }

    brush.oval(505.0, 422.0, 66.0 + layer.0 / 2.0, 30.0 + layer.0 / 2.0, layer.1)
  }
}

fn lough(brush: Brush) {
  for (margin, color) in [(7.0, "#c9c58c"), (0.0, "#5d9fb8"), (-12.0, "#6fb3c9")] {
    brush.oval(950.0, 632.0, 118.0 + margin, 56.0 + margin, color)
    brush.oval(905.0, 664.0, 108.0 + margin, 40.0 + margin, color)
  }

  for n in 0..9 {
    (x, y) = (868.0 + scatter(n + 600) * 110.0, 606.0 + scatter(n + 620) * 48.0)
    brush.line([(x, y), (x + 14.0, y)], 1.5, "rgb(255 255 255 / 0.45)")
  }
}

fn flowers(brush: Brush) {
  colors = ["#fffdf2", "#ffe26b", "#f5b5d0"]
  for n in 0..330 {
    (x, y) = (scatter(n + 1000) * width, 156.0 + scatter(n + 2000) * 500.0)
    if n % 3 == 0 {
      brush.disc(x, y, 1.5, colors[n / 3 % 3])
    } else {
      brush.line([(x - 2.5, y - 3.5), (x, y), (x + 2.0, y - 4.5)], 1.0, "rgb(50 110 50 / 0.35)")
    }
  }
}
