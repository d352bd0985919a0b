// Who can see the rainbow's end. It's all done in whole numbers, so the answers are exact.
import json { Json }

part proofs/sight

pub const map_width = 1000
pub const map_height = 660

// Beyond this distance, the rainbow's end is lost in the drizzle.
pub const sight_range = 230

pub type Across = Int where 0 <= it <= map_width
pub type Down = Int where 0 <= it <= map_height
pub type Radius = Int where 0 <= it <= map_width

pub data Spot { x: Across, y: Down }
pub Spot is Json

// A house or a tree, which nobody can see through.
pub data Obstacle { center: Spot, radius: Radius }

pub fn distance_squared(a: Spot, b: Spot) -> Int {
  (a.x - b.x) * (a.x - b.x) + (a.y - b.y) * (a.y - b.y)
}

pub fn can_see(eye: Spot, target: Spot, obstacles: [Obstacle]) -> Bool {
  distance_squared(eye, target) <= sight_range * sight_range
    and not obstacles.any(obstacle => obstacle.blocks(eye, target))
}

// Whether the straight line from `eye` to `target` passes through the obstacle.
pub fn Obstacle.blocks(self, eye: Spot, target: Spot) -> Bool {
  (run, rise) = (target.x - eye.x, target.y - eye.y)
  (right, down) = (@center.x - eye.x, @center.y - eye.y)
  length_squared = run * run + rise * rise

  // The line comes nearest to the center at one of its ends, or else where it passes square to it.
  along = right * run + down * rise
  if along <= 0 { return distance_squared(@center, eye) < @radius * @radius }
  if along >= length_squared { return distance_squared(@center, target) < @radius * @radius }
  aside = right * rise - down * run
  aside * aside < @radius * @radius * length_squared
}
