// Puts the picture together, from the back to the front.
import browser
import ../rules/cast { Duty, Villager }
import ../rules/land
import ../rules/rota { Rota }
import ./brush { Brush }
import ./buildings
import ./figures { Pose, face_over, top_of_head }
import ./labels { Lettering, Plate }
import ./light
import ./point { Point, point_at }
import ./rainbow
import ./sky
import ./stage { Cue, Stage, perspective }
import ./workplaces

type Piece = tree(radius: F64) | workplace(Duty) | villager(Villager) | leprechaun | crock

pub fn draw(lettering: Lettering, stage: Stage, cue: Cue) {
  brush = lettering.brush
  sky.clouds(brush, stage.time)
  if cue.parked_at is some(end) {
    light.draw(brush, point_at(end))
    sight_lines(brush, point_at(end), stage.time, cue)
  }

  rise = stage.end.y * 0.8 - 20.0
  scale = perspective(stage.end)
  brush.at(stage.end, () => rainbow.arch(brush, rise / scale, stage.lean), scale: scale)
  rope(brush, stage)
  for (place, piece) in pieces(stage).sorted_by(((place, _)) => place.y.to_int_clamped()) {
    is_scenery = piece is :tree(_) | :workplace(_)
    brush.at(
      place,
      () => draw_piece(brush, piece, stage, cue),
      scale: if is_scenery { 1.0 } else { perspective(place) },
    )
  }

  sky.night(brush, stage.night_left)
  if cue.is_feast { sky.confetti(brush, stage.time) }
  var fixed = signs(lettering, cue.rota)
  if cue.caption is some(caption) { fixed.push(lettering.caption(caption)) }
  faces = Villager.all.map(who => {
    feet = stage.walker(who).place
    face_over(feet, perspective(feet))
  })

  lettering.write(fixed, tags_and_cries(lettering, stage, cue), faces)
}

fn pieces(stage: Stage) -> List<(Point, Piece)> {
  land.trees.map(tree => (point_at(tree.center), Piece.tree(F64(tree.radius))))
    + Duty.all.map(duty => (point_at(land.workplace(duty).center), Piece.workplace(duty)))
    + Villager.all.map(who => (stage.walker(who).place, Piece.villager(who)))
    + [(stage.end, Piece.crock), (stage.leprechaun.place, Piece.leprechaun)]
}

fn draw_piece(brush: Brush, piece: Piece, stage: Stage, cue: Cue) {
  match piece {
    :tree(radius) => buildings.tree(brush, radius, (stage.time + radius).sin() * 0.8)
    :workplace(duty) => workplaces.draw(brush, duty, cue.rota.holder(duty) is not none, stage.time)
    :villager(who) => villager(brush, who, stage, cue)
    :crock => rainbow.crock(brush, stage.time)
    :leprechaun => {
      pose = Pose { face: :glad, stride: stage.leprechaun.stride, gaze: stage.leprechaun.gaze }
      brush.at(Point {}, () => figures.leprechaun(brush, pose), scale: 0.72)
    }
  }
}

// Those who can see the gold hop up and down, and those in their right place sparkle.
fn villager(brush: Brush, who: Villager, stage: Stage, cue: Cue) {
  is_watching = cue.watchers.has(who)
  is_after_gold = is_watching or cue.rota.away.has(who)
  face = if is_after_gold { :greedy } else { figures.face_of(cue.rota, who) }
  hop = if is_after_gold or cue.is_feast {
    (stage.time * 6.0 + F64(Int(who))).sin().abs() * 4.0
  } else {
    0.0
  }

  walker = stage.walker(who)
  pose = Pose { face, stride: walker.stride, gaze: walker.gaze }
  if is_watching { brush.oval(0.0, 0.0, 21.0, 8.0, "#ffd23f") }
  brush.at(Point { y: -hop }, () => figures.villager(brush, who, pose))
  if cue.rota.is_in_place(who) {
    rainbow.twinkle(brush, -34.0, 25.0, stage.time + F64(Int(who)))
  }
}

fn sight_lines(brush: Brush, end: Point, time: F64, cue: Cue) {
  brush.pen.set_line_dash([1.0, 8.0])
  brush.pen.line_dash_offset = -time * 14.0
  for who in cue.watchers {
    eye = point_at(land.spot_of(cue.rota, who))
    brush.line([(eye.x, eye.y), (end.x, end.y)], 3.5, "#a86a0c")
  }

  brush.pen.set_line_dash(List<F64>())
}

fn rope(brush: Brush, stage: Stage) {
  (crock, hand, scale) = (stage.end, stage.leprechaun.place, perspective(stage.end))
  brush.pen.begin_path()
  brush.pen.move_to(crock.x, crock.y - 20.0 * scale)
  brush.pen.quadratic_curve_to((crock.x + hand.x) / 2.0, crock.y, hand.x, hand.y - 13.0 * scale)
  brush.stroke(2.0 * scale, "#7b5638")
}

fn signs(lettering: Lettering, rota: Rota) -> List<Plate> {
  Duty.all.map(duty => {
    holder = rota.holder(duty)
    is_in_right_hands = holder is some(who) and rota.is_in_place(who)
    place = point_at(land.workplace(duty).center).shifted(16.0, 34.0)
    lettering.sign(place, duty, holder, is_in_right_hands)
  })
}

// Those with a duty are named on its sign, so only the idle need a tag. At a feast, it would only
// cover the next dancer.
fn tags_and_cries(lettering: Lettering, stage: Stage, cue: Cue) -> List<Plate> {
  if cue.is_feast { return [] }
  idle =
    Villager.all.filter(who => cue.rota.duties_of(who).is_empty() and not cue.rota.away.has(who))
  idle.map(who => lettering.name_tag(stage.walker(who).place, who)) + cue.cries.map(cry => {
    feet = stage.walker(cry.who).place
    lettering.bubble(top_of_head(feet, perspective(feet)), cry)
  })
}
