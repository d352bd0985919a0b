// The villagers and the leprechaun. A figure is drawn about its feet.
import ../rules/cast { Villager }
import ../rules/rota { Rota }
import ./brush { Brush, ink, shadow }
import ./layout { Rect }
import ./point { Point }

// A villager's measurements at full size. The height is to the top of the tallest hair or hat.
const height = 57.0
const width = 40.0
const head_y = -38.0
const head_radius = 11.0

pub type Face = glum | plain | glad | greedy

// `stride` is how far through a step the legs are, and `gaze` is from -1 for left to 1 for right.
pub data Pose { face: Face, stride: F64 = 0.0, gaze: F64 = 0.0 }

data Look { coat: Str, hair: Str, skin: Str, girth: F64 }

table look_of(who: Villager) -> Look {
  :gran   => Look { coat: "#5f3a6e", hair: "#e6e3e8", skin: "#f3cdb0", girth: 11.5 }
  :tadhg  => Look { coat: "#8a6a3f", hair: "#f4f2ec", skin: "#efbd9c", girth: 9.0 }
  :tom    => Look { coat: "#3f5069", hair: "#9b9691", skin: "#f5d2b5", girth: 11.0 }
  :quill  => Look { coat: "#34333d", hair: "#57443a", skin: "#f0d6bd", girth: 8.0 }
  :bridie => Look { coat: "#c9513f", hair: "#54301f", skin: "#eeb893", girth: 12.5 }
  :declan => Look { coat: "#2e6f78", hair: "#241f1e", skin: "#c98f66", girth: 12.0 }
  :mossie => Look { coat: "#e39b2d", hair: "#b9632c", skin: "#f8d0b0", girth: 10.0 }
  :fergal => Look { coat: "#6b5146", hair: "#a9481f", skin: "#eab48e", girth: 14.0 }
  :nuala  => Look { coat: "#6f97c9", hair: "#2b2120", skin: "#a9714b", girth: 9.0 }
  :oona   => Look { coat: "#d8678f", hair: "#e2752b", skin: "#fadbc2", girth: 8.5 }
}

// People are glad in their right place, and glum if they pine for it or are sick of their work.
pub fn face_of(rota: Rota, who: Villager) -> Face {
  if rota.is_in_place(who) { return :glad }
  is_weary = rota.duties_of(who).any(duty => rota.feeling(who, duty) == :weary)
  if is_weary or rota.awakened.has(who) { :glum } else { :plain }
}

// Where a speech bubble's tail points.
pub fn top_of_head(feet: Point, scale: F64) -> Point { feet.shifted(0.0, -height * scale) }

// The room that a speaker takes up. It's reckoned at full size, even out on the hills.
pub fn figure_under(head: Point) -> Rect {
  Rect { left: head.x - width / 2.0, top: head.y, width, height }
}

// The box round a villager's face, with a unit to spare on each side.
pub fn face_over(feet: Point, scale: F64) -> Rect {
  reach = head_radius + 1.0
  corner = feet.shifted(-reach * scale, (head_y - reach) * scale)
  Rect { left: corner.x, top: corner.y, width: 2.0 * reach * scale, height: 2.0 * reach * scale }
}

pub fn villager(brush: Brush, who: Villager, pose: Pose) {
  look = look_of(who)
  body(brush, look, pose)
  hair_behind(brush, who, look.hair)
  brush.disc(0.0, head_y, head_radius, look.skin)
  features(brush, who, look.hair, pose.gaze)
  face(brush, pose)
}

pub fn leprechaun(brush: Brush, pose: Pose) {
  body(brush, Look { coat: "#1f8a4c", hair: "", skin: "#f8cba6", girth: 10.0 }, pose)
  brush.box(-9.5, -15.0, 19.0, 3.5, ink)
  brush.disc(0.0, -34.5, 13.0, "#e8772a")
  brush.disc(0.0, head_y, 10.0, "#f8cba6")
  face(brush, pose)
  brush.box(-9.0, -63.0, 18.0, 18.0, "#17713d", corner: 2.5)
  brush.box(-9.0, -51.5, 18.0, 4.5, ink)
  brush.box(-3.0, -52.5, 6.0, 6.0, "#f7ce4d", corner: 1.0)
  brush.box(-14.5, -47.5, 29.0, 3.8, "#17713d", corner: 2.0)
}

fn body(brush: Brush, look: Look, pose: Pose) {
  swing = pose.stride.sin() * 4.0
  brush.oval(0.0, 0.0, look.girth + 3.0, 4.0, shadow)
  for side in [-1.0, 1.0] {
    brush.line([(side * 3.5, -10.0), (side * (3.5 + swing), -1.5)], 4.2, ink)
    hand =
      (side * (look.girth + 3.5), if pose.face == :greedy { -33.0 } else { -14.0 + side * swing })
    brush.line([(side * (look.girth - 3.0), -25.0), hand], 4.5, look.coat)
    brush.disc(hand.0, hand.1, 2.6, look.skin)
  }

  brush.box(-look.girth, -30.0, look.girth * 2.0, 23.0, look.coat, corner: 7.0)
  brush.shape([(-4.5, -28.0), (4.5, -28.0), (0.0, -21.0)], "rgb(255 250 235 / 0.85)")
}

fn hair_behind(brush: Brush, who: Villager, color: Str) {
  match who {
    :gran => brush.disc(0.0, -52.0, 5.5, color)
    :nuala => for side in [-1.0, 1.0] {
      brush.box(side * 9.5 - 4.0, -47.0, 8.0, 23.0, color, corner: 4.0)
    }
    :oona => for side in [-1.0, 1.0] { brush.oval(side * 13.0, -33.0, 4.0, 8.0, color) }
    :bridie | :tom | :tadhg => for side in [-1.0, 1.0] { brush.disc(side * 9.5, -39.0, 4.6, color) }
    :fergal => brush.disc(0.0, -34.0, 13.0, color)
    :quill | :declan | :mossie => {}
  }
}

// Everyone has something to know them by from across the village.
fn features(brush: Brush, who: Villager, hair: Str, gaze: F64) {
  if who is not :tom | :fergal { brush.curve(0.0, head_y, 9.6, (0.55, 0.95), 5.0, hair) }
  match who {
    :gran => spectacles(brush, gaze)
    :quill => {
      spectacles(brush, gaze)
      brush.shape([(-14.0, -50.0), (0.0, -55.0), (14.0, -50.0), (0.0, -46.0)], "#26252d")
    }
    :tadhg => {
      brush.shape([(-9.0, -31.0), (9.0, -31.0), (0.0, -17.0)], hair)
      brush.oval(1.5, -47.0, 13.0, 4.6, "#5f6b4a")
    }
    :bridie => {
      brush.curve(0.0, head_y, 10.5, (0.6, 0.9), 4.0, "#fff3dc")
      brush.disc(6.0, -50.5, 2.8, "#fff3dc")
    }
    :declan => brush.oval(gaze * 1.5, -34.6, 5.5, 1.7, hair)
    :mossie =>
      brush.shape([(-5.0, -48.0), (-3.0, -56.0), (1.0, -51.0), (6.0, -56.0), (6.0, -47.0)], hair)
    :tom | :fergal | :nuala | :oona => {}
  }
}

fn spectacles(brush: Brush, gaze: F64) {
  for side in [-1.0, 1.0] {
    brush.curve(gaze * 1.5 + side * 4.0, -38.5, 3.3, (0.0, 1.0), 0.9, "#5a4a3a")
  }
}

fn face(brush: Brush, pose: Pose) {
  middle = pose.gaze * 1.5
  for side in [-1.0, 1.0] {
    eye = middle + side * 4.0
    brush.disc(middle + side * 6.6, -34.6, 2.1, "rgb(230 90 80 / 0.3)")
    if pose.face == :greedy { brush.disc(eye, -38.5, 3.1, "#ffd23f") }
    if pose.face == :glad {
      brush.curve(eye, -37.6, 1.9, (0.5, 1.0), 1.2, ink)
    } else {
      brush.disc(eye, -38.5, 1.35, ink)
    }
  }

  match pose.face {
    :glum => brush.curve(middle, -29.0, 3.2, (0.6, 0.9), 1.2, ink)
    :plain => brush.line([(middle - 2.0, -32.0), (middle + 2.0, -32.0)], 1.2, ink)
    :glad => brush.curve(middle, -34.2, 3.6, (0.08, 0.42), 1.4, ink)
    :greedy => brush.oval(middle, -31.8, 1.9, 2.3, "#6e2a24")
  }
}
