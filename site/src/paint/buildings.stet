// The houses and the trees. Each is drawn about the middle of the ground that it stands on.
import ./brush { Brush, ink, scatter, shadow }

pub type Roof = thatch | slate | tile

// `half` is half of the front wall's width, and `tall` is its height.
pub data House { half: F64, tall: F64, wall: Str, door: Str, roof: Roof }

// The foot of a house's front wall is this far below its middle.
const footing = 16.0

// The windows are dark unless someone is at work inside.
pub fn house(brush: Brush, style: House, is_lit: Bool) {
  (half, eaves) = (style.half, footing - style.tall)
  brush.oval(4.0, footing - 2.0, half + 12.0, 12.0, shadow)
  brush.box(-half, eaves, half * 2.0, style.tall, style.wall, corner: 2.0)
  brush.box(-half, footing - 4.0, half * 2.0, 4.0, "rgb(60 40 20 / 0.2)")
  brush.box(-half, eaves, half * 2.0, 6.0, "rgb(60 40 20 / 0.16)")
  brush.box(half - 20.0, eaves - 36.0, 10.0, 18.0, "#9a8f84")
  brush.box(half - 21.5, eaves - 38.0, 13.0, 4.0, "#746a62")
  roof(brush, style.roof, half, eaves)
  brush.box(-7.0, footing - 22.0, 14.0, 22.0, style.door, corner: 2.5)
  brush.disc(4.0, footing - 10.0, 1.1, "#ffe08a")
  for side in [-1.0, 1.0] {
    window(brush, side * half * 0.6, footing - 16.0, is_lit)
    if style.tall > 45.0 { window(brush, side * half * 0.6, footing - 38.0, is_lit) }
  }
}

table roof_colors(roof: Roof) -> (Str, Str) {
  :thatch => ("#d9ae58", "#b68a3c")
  :slate  => ("#66738a", "#525d72")
  :tile   => ("#b85c45", "#994836")
}

fn roof(brush: Brush, kind: Roof, half: F64, eaves: F64) {
  (color, darker) = roof_colors(kind)
  (edge, ridge, top) = (half + 5.0, half - 7.0, eaves - 26.0)
  outline = [
    (-edge, eaves + 1.0),
    (-ridge, top),
    (ridge, top),
    (edge, eaves + 1.0),
    (-edge, eaves + 1.0),
  ]
  brush.shape(outline, color)
  brush.line(outline, if kind == :thatch { 5.0 } else { 1.5 }, color)
  brush.line([(-ridge, top), (ridge, top)], 4.0, darker)
  if kind == :thatch {
    for n in -5..=5 {
      part = F64(n) / 5.6
      brush.line([(part * ridge, top + 7.0 + scatter(n) * 8.0), (part * edge, eaves)], 1.0, darker)
    }
  } else {
    for row in 1..=3 {
      (reach, y) = (ridge + F64(row) * 2.5, top + F64(row) * 7.0)
      brush.line([(-reach, y), (reach, y)], 1.0, darker)
    }
  }
}

pub fn window(brush: Brush, x: F64, y: F64, is_lit: Bool) {
  brush.box(x - 6.5, y - 6.5, 13.0, 13.0, "#fffaf0", corner: 1.5)
  brush.box(x - 5.0, y - 5.0, 10.0, 10.0, if is_lit { "#ffc94f" } else { "#3d4756" })
  brush.line([(x, y - 5.0), (x, y + 5.0)], 1.0, "#fffaf0")
  brush.line([(x - 5.0, y), (x + 5.0, y)], 1.0, "#fffaf0")
}

// A tree is as wide as the circle that blocks the view, so it hides what it seems to.
pub fn tree(brush: Brush, radius: F64, sway: F64) {
  brush.oval(2.0, 4.0, radius + 2.0, radius * 0.55, shadow)
  brush.box(-4.0, -14.0, 8.0, 22.0, "#70503a", corner: 3.0)
  clumps = [
    (-0.48, -0.6, 0.6, "#2f6b43"), (0.48, -0.6, 0.6, "#2f6b43"), (0.0, -1.05, 0.78, "#3a7d4a"),
    (-0.42, -0.85, 0.48, "#458c50"), (-0.12, -1.32, 0.42, "#58a05a"),
  ]
  for (x, y, size, color) in clumps {
    brush.disc(x * radius - y * sway, y * radius - 2.0, size * radius, color)
  }
}
