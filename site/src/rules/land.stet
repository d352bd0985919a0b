// The lie of the land: where each duty is done, where people stand, and what blocks their view.
import ./cast { Duty, Villager }
import ./rota { Rota }
import ./sight { Across, Down, Obstacle, Radius, Spot, can_see }

fn at(x: Across, y: Down) -> Spot { Spot { x, y } }

fn round(x: Across, y: Down, radius: Radius) -> Obstacle { Obstacle { center: at(x, y), radius } }

// The meadow is where the rainbow's end can be parked. These are two of its corners.
pub const meadow_start = at(20, 150)
pub const meadow_end = at(980, 645)

pub spec fn is_on_meadow(spot: Spot) -> Bool {
  meadow_start.x <= spot.x <= meadow_end.x and meadow_start.y <= spot.y <= meadow_end.y
}

pub fn nearest_on_meadow(x: Int, y: Int) -> Spot {
  claim is_on_meadow(result)
  claim every spot: Spot {
    if is_on_meadow(spot) and spot.x == x and spot.y == y { result == spot }
  }

  at(x.clamp(meadow_start.x, meadow_end.x), y.clamp(meadow_start.y, meadow_end.y))
}

// The place where a duty is done. The fold, the well and the crossroads are too low to hide
// anything.
pub table workplace(duty: Duty) -> Obstacle {
  :baker      => round(255, 405, 38)
  :peacemaker => round(495, 405, 0)
  :tyrant     => round(600, 220, 44)
  :publican   => round(735, 405, 40)
  :shepherd   => round(105, 230, 0)
  :teacher    => round(860, 240, 38)
  :ringer     => round(345, 220, 36)
  :fiddler    => round(630, 580, 0)
  :postie     => round(375, 580, 36)
  :smith      => round(105, 560, 38)
}

pub const trees: List<Obstacle> = [
  round(225, 190, 26), round(800, 172, 24), round(965, 185, 26), round(400, 335, 24),
  round(635, 345, 24), round(865, 360, 26), round(45, 455, 26), round(255, 510, 24),
  round(745, 520, 24), round(965, 500, 24),
]

pub const obstacles: List<Obstacle> =
  Duty.all.map(workplace).filter(place => place.radius > 0) + trees

// Where someone who has no duty idles.
table haunt(who: Villager) -> Spot {
  :gran   => at(745, 275)
  :tadhg  => at(790, 600)
  :tom    => at(236, 296)
  :quill  => at(950, 380)
  :bridie => at(150, 420)
  :declan => at(870, 470)
  :mossie => at(530, 560)
  :fergal => at(265, 600)
  :nuala  => at(488, 222)
  :oona   => at(60, 365)
}

pub fn doorstep(duty: Duty) -> Spot {
  center = workplace(duty).center
  at(center.x + 62, center.y + 26)
}

// Someone with several duties is found at the one that takes longest.
pub fn spot_of(rota: Rota, who: Villager) -> Spot {
  claim if every duty: Duty { rota.holder(duty) != who } {
    result == haunt(who)
  } else {
    any duty: Duty {
      is_longest_duty(rota, who, duty) and result == doorstep(duty)
    }
  }

  if rota.duties_of(who).max_by(duty => duty.hours) is some(duty) {
    doorstep(duty)
  } else {
    haunt(who)
  }
}

spec fn is_longest_duty(rota: Rota, who: Villager, duty: Duty) -> Bool {
  rota.holder(duty) == who
    and every other: Duty { rota.holder(other) != who or other.hours <= duty.hours }
}

// Nothing counts but where someone stands, how far off the end is, and what lies between.
pub fn sees_rainbow(rota: Rota, who: Villager, end: Spot) -> Bool {
  spec eye = spot_of(rota, who)
  spec is_near = (end.x - eye.x) * (end.x - eye.x) + (end.y - eye.y) * (end.y - eye.y) <= 230 * 230
  claim result == (is_near and every obstacle in obstacles { not obstacle.blocks(eye, end) })

  can_see(spot_of(rota, who), end, obstacles)
}
