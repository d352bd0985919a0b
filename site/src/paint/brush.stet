// Plain shapes in flat colors, from which everything on the map is made.
import browser
import math { tau }
import ./point { Point }

pub const ink = "#33291f"
pub const shadow = "rgb(25 55 30 / 0.24)"

pub data Brush { pen: CanvasRenderingContext2D }

pub fn Brush.disc(self, x: F64, y: F64, radius: F64, color: Str) {
  @oval(x, y, radius, radius, color)
}

pub fn Brush.oval(self, x: F64, y: F64, across: F64, down: F64, color: Str) {
  @pen.begin_path()
  @pen.ellipse(x, y, across, down, 0, 0, tau)
  @fill(color)
}

pub fn Brush.box(self, x: F64, y: F64, width: F64, height: F64, color: Str, corner: F64 = 0.0) {
  @pen.begin_path()
  @pen.round_rect(x, y, width, height, corner)
  @fill(color)
}

pub fn Brush.shape(self, corners: [(F64, F64)], color: Str) {
  @trace(corners)
  @fill(color)
}

pub fn Brush.line(self, corners: [(F64, F64)], width: F64, color: Str) {
  @trace(corners)
  @stroke(width, color)
}

// The angles are in turns, clockwise from three o'clock.
pub fn Brush.curve(self, x: F64, y: F64, radius: F64, turns: (F64, F64), width: F64, color: Str) {
  @pen.begin_path()
  @pen.arc(x, y, radius, turns.0 * tau, turns.1 * tau)
  @stroke(width, color)
}

fn Brush.trace(self, corners: [(F64, F64)]) {
  @pen.begin_path()
  for corner in corners { @pen.line_to(corner.0, corner.1) }
}

pub fn Brush.fill(self, color: Str) {
  @pen.fill_style = color
  @pen.fill()
}

pub fn Brush.stroke(self, width: F64, color: Str) {
  @pen.line_width = width
  @pen.line_cap = :round
  @pen.line_join = :round
  @pen.stroke_style = color
  @pen.stroke()
}

// Runs `draw` with its origin at `place`.
pub fn Brush.at(self, place: Point, draw: fn(), scale: F64 = 1.0) {
  @pen.save()
  @pen.translate(place.x, place.y)
  @pen.scale(scale, scale)
  draw()
  @pen.restore()
}

// A number from 0 up to 1 that looks random, and is always the same for the same `n`.
pub fn scatter(n: Int) -> F64 { ((F64(n) * 12.9898 + 4.1).sin() * 43758.5453).floor_mod(1.0) }
