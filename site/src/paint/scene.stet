// Puts the picture together, from the back to the front.
import ../rules/cast { Duty, Villager }
import ../rules/land
import ../rules/rota { Rota }
import ./brush { Brush }
import ./buildings
import ./figures { Pose }
import ./labels { Lettering }
import ./point { Point, point_at }
import ./workplaces

type Piece = tree(radius: F64) | workplace(Duty) | villager(Villager)

pub fn draw(lettering: Lettering, rota: Rota, time: F64) {
  brush = lettering.brush
  for (place, piece) in pieces(rota).sorted_by(((place, _)) => place.y.to_int_clamped()) {
    brush.at(place, () => match piece {
      :tree(radius) => buildings.tree(brush, radius, (time + place.x).sin() * 0.8)
      :workplace(duty) => workplaces.draw(brush, duty, rota.holder(duty) is not none, time)
      :villager(who) => figures.villager(brush, who, Pose { face: figures.face_of(rota, who) })
    })
  }

  for duty in Duty.all {
    holder = rota.holder(duty)
    is_in_right_hands = holder is some(who) and rota.is_in_place(who)
    lettering.sign(
      point_at(land.workplace(duty).center).shifted(16.0, 32.0),
      duty,
      holder,
      is_in_right_hands,
    )
  }

  for who in Villager.all {
    if rota.duties_of(who).is_empty() { lettering.name_tag(point_at(land.spot_of(rota, who)), who) }
  }
}

fn pieces(rota: Rota) -> List<(Point, Piece)> {
  land.trees.map(tree => (point_at(tree.center), Piece.tree(F64(tree.radius))))
    + Duty.all.map(duty => (point_at(land.workplace(duty).center), Piece.workplace(duty)))
    + Villager.all.map(who => (point_at(land.spot_of(rota, who)), Piece.villager(who)))
}
