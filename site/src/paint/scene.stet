// Puts the picture together, from the back to the front.
import ../rules/cast { Duty }
import ../rules/land
import ../rules/rota { Rota }
import ./brush { Brush }
import ./buildings
import ./point { point_at }
import ./workplaces

pub fn draw(brush: Brush, rota: Rota, time: F64) {
  for tree in land.trees {
    brush.at(point_at(tree.center), () => buildings.tree(brush, F64(tree.radius), time.sin()))
  }

  for duty in Duty.all {
    is_tended = rota.holder(duty) is not none
    brush.at(
      point_at(land.workplace(duty).center),
      () => workplaces.draw(brush, duty, is_tended, time),
    )
  }
}
