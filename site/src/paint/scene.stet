// Puts the picture together, from the back to the front.
import ../rules/land
import ./brush { Brush }
import ./buildings
import ./point { point_at }

pub fn draw(brush: Brush, time: F64) {
  for tree in land.trees {
    brush.at(point_at(tree.center), () => buildings.tree(brush, F64(tree.radius), time.sin()))
  }
}
