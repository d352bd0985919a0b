// The weather, and the short nights between the days of a chase.
import math { pi }
import ./brush { Brush, scatter }
import ./ground

pub fn clouds(brush: Brush, time: F64) {
  for n in 0..5 {
    x = (F64(n) * 240.0 + time * (3.0 + scatter(n) * 3.0)).floor_mod(ground.width + 200.0) - 100.0
    y = 22.0 + scatter(n + 9) * 34.0
    brush.box(x - 38.0, y, 76.0, 14.0, "#f7fafb", corner: 7.0)
    brush.disc(x - 12.0, y, 13.0, "#f7fafb")
    brush.disc(x + 10.0, y + 3.0, 10.0, "#f7fafb")
  }
}

// The night deepens and lifts as `left` runs from 1 to 0.
pub fn night(brush: Brush, left: F64) {
  if left <= 0.0 { return }
  depth = (left * pi).sin()
  brush.box(0.0, 0.0, ground.width, ground.height, "rgb(22 28 78 / {(depth * 0.42).to_fixed(3)})")
  moon = "rgb(255 250 215 / {depth.to_fixed(3)})"
  brush.disc(ground.width * (0.7 - left * 0.4), 75.0 - depth * 45.0, 13.0, moon)
}

pub fn confetti(brush: Brush, time: F64) {
  colors = ["#eb504b", "#f79637", "#ffd23f", "#fffdf2", "#46a5e6", "#a05fcd"]
  for n in 0..90 {
    x = scatter(n) * ground.width + (time + F64(n)).sin() * 14.0
    y = (scatter(n + 100) * ground.height + time * (30.0 + scatter(n + 200) * 30.0)).floor_mod(
      ground.height
    )
    brush.oval(x, y, 0.8 + (time * 3.0 + F64(n)).sin().abs() * 3.0, 3.5, colors[n % colors.size])
  }
}
