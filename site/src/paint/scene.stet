// Puts the picture together, from the back to the front.
import browser
import ../rules/cast { Duty, Villager }
import ../rules/land
import ./brush { Brush }
import ./buildings
import ./figures { Pose }
import ./labels { Lettering }
import ./light
import ./point { Point, point_at }
import ./rainbow
import ./stage { Cue, Stage }
import ./workplaces

type Piece = tree(radius: F64) | workplace(Duty) | villager(Villager) | leprechaun | crock

pub fn draw(lettering: Lettering, stage: Stage, cue: Cue) {
  brush = lettering.brush
  light.draw(brush, point_at(cue.end))
  sight_lines(brush, stage, cue)
  brush.at(stage.end, () => rainbow.arch(brush, stage.end.y * 0.8 - 20.0, stage.lean))
  rope(brush, stage)
  for (place, piece) in pieces(stage, cue).sorted_by(((place, _)) => place.y.to_int_clamped()) {
    brush.at(place, () => draw_piece(brush, piece, stage, cue))
  }

  signs(lettering, cue)
}

fn pieces(stage: Stage, cue: Cue) -> List<(Point, Piece)> {
  land.trees.map(tree => (point_at(tree.center), Piece.tree(F64(tree.radius))))
    + Duty.all.map(duty => (point_at(land.workplace(duty).center), Piece.workplace(duty)))
    + Villager.all.map(who => (point_at(land.spot_of(cue.rota, who)), Piece.villager(who)))
    + [(stage.end, Piece.crock), (stage.leprechaun.place, Piece.leprechaun)]
}

fn draw_piece(brush: Brush, piece: Piece, stage: Stage, cue: Cue) {
  match piece {
    :tree(radius) => buildings.tree(brush, radius, (stage.time + radius).sin() * 0.8)
    :workplace(duty) => workplaces.draw(brush, duty, cue.rota.holder(duty) is not none, stage.time)
    :villager(who) => villager(brush, who, stage, cue)
    :crock => rainbow.crock(brush, stage.time)
    :leprechaun => {
      pose = Pose { face: :glad, stride: stage.leprechaun.stride, gaze: stage.leprechaun.gaze }
      brush.at(Point {}, () => figures.leprechaun(brush, pose), scale: 0.72)
    }
  }
}

// Those who can see the gold hop up and down.
fn villager(brush: Brush, who: Villager, stage: Stage, cue: Cue) {
  is_watching = cue.watchers.has(who)
  face = if is_watching { :greedy } else { figures.face_of(cue.rota, who) }
  hop = if is_watching { (stage.time * 6.0 + F64(Int(who))).sin().abs() * 4.0 } else { 0.0 }
  if is_watching { brush.oval(0.0, 0.0, 21.0, 8.0, "#ffd23f") }
  brush.at(Point { y: -hop }, () => figures.villager(brush, who, Pose { face }))
}

fn sight_lines(brush: Brush, stage: Stage, cue: Cue) {
  brush.pen.set_line_dash([1.0, 8.0])
  brush.pen.line_dash_offset = -stage.time * 14.0
  for who in cue.watchers {
    (eye, end) = (point_at(land.spot_of(cue.rota, who)), point_at(cue.end))
    brush.line([(eye.x, eye.y), (end.x, end.y)], 3.5, "#a86a0c")
  }

  brush.pen.set_line_dash(List<F64>())
}

fn rope(brush: Brush, stage: Stage) {
  (crock, hand) = (stage.end, stage.leprechaun.place)
  brush.pen.begin_path()
  brush.pen.move_to(crock.x, crock.y - 20.0)
  brush.pen.quadratic_curve_to((crock.x + hand.x) / 2.0, crock.y - 2.0, hand.x, hand.y - 13.0)
  brush.stroke(2.0, "#7b5638")
}

fn signs(lettering: Lettering, cue: Cue) {
  rota = cue.rota
  for duty in Duty.all {
    holder = rota.holder(duty)
    is_in_right_hands = holder is some(who) and rota.is_in_place(who)
    place = point_at(land.workplace(duty).center).shifted(16.0, 34.0)
    lettering.sign(place, duty, holder, is_in_right_hands)
  }

  for who in Villager.all {
    if rota.duties_of(who).is_empty() { lettering.name_tag(point_at(land.spot_of(rota, who)), who) }
  }
}
