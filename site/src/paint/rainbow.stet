// The rainbow, and the crock of gold at its end.
import browser
import math { pi }
import ./brush { Brush, scatter, shadow }

const bands = [
  "235 80 75", "247 150 55", "250 220 75", "90 195 105", "70 165 230", "90 105 215", "160 95 205",
]

const band_width = 5.0

// Draws from its end at the origin, up to `rise` and away to the side. `lean` is from -1 for left
// to 1 for right.
pub fn arch(brush: Brush, rise: F64, lean: F64) {
  pen = brush.pen
  span = 150.0 + rise * 0.55
  pen.save()
  pen.scale(max(lean.abs(), 0.05).copysign(lean), 1)
  pen.line_width = band_width + 0.3
  pen.line_cap = :butt
  for n, color in bands {
    outward = (3.0 - F64(n)) * band_width
    fade = pen.create_linear_gradient(0, 0, span * 1.85, 0)
    fade.add_color_stop(0, "rgb({color} / 0.78)")
    fade.add_color_stop(0.35, "rgb({color} / 0.5)")
    fade.add_color_stop(1, "rgb({color} / 0)")
    pen.stroke_style = fade
    pen.begin_path()
    pen.ellipse(span, -22, span + outward, rise + outward, 0, pi, 2.0 * pi)
    pen.stroke()
  }

  pen.restore()
}

pub fn crock(brush: Brush, time: F64) {
  brush.oval(0.0, 1.0, 20.0, 6.0, shadow)
  brush.oval(0.0, -10.0, 18.0, 13.0, "#2c2c35")
  brush.oval(-8.0, -11.0, 3.0, 5.0, "#4d4d5c")
  for n in 0..9 {
    x = F64(n) * 3.5 - 14.0
    brush.disc(
      x,
      -27.0 + x.abs() * 0.35 + scatter(n) * 2.0,
      4.2,
      if n % 2 == 0 { "#ffd23f" } else { "#eeac22" },
    )
  }

  brush.box(-19.5, -23.0, 39.0, 5.5, "#3b3b47", corner: 2.7)
  twinkle(brush, -30.0, 30.0, time)
}

// Stars that come and go within `spread` of the point `y` below the origin.
pub fn twinkle(brush: Brush, y: F64, spread: F64, time: F64) {
  for n in 0..6 {
    size = max((time * 2.6 + F64(n) * 1.9).sin(), 0.0) * 5.5
    angle = F64(n) * 1.05 + 0.4
    (cx, cy, waist) = (angle.cos() * spread, y + angle.sin() * spread * 0.75, size * 0.28)
    brush.shape([(cx - size, cy), (cx, cy - waist), (cx + size, cy), (cx, cy + waist)], "#fffbe0")
    brush.shape([(cx, cy - size), (cx + waist, cy), (cx, cy + size), (cx - waist, cy)], "#fffbe0")
  }
}
