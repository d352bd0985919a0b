// Where everything has got to on the map. The rules say where things belong, and this walks them
// there.
import math { tau }
import ../rules/cast { Duty, Villager }
import ../rules/land
import ../rules/rota { Rota }
import ../rules/sight { Spot }
import ../story/cries { Cry }
import ./ground
import ./point { Point, point_at }

// What the map should be showing.
pub data Cue {
  rota: Rota,
  parked_at: Spot?,  // This is none while the rainbow is out on the hills.
  watchers: List<Villager> = [],
  new_duties: Map<Villager, Duty> = Map(),  // Stand-ins are shown where they've stepped in.
  cries: List<Cry> = [],
  day: Int = 0,
  caption: Text? = none,
  is_feast: Bool = false,
}

const rope_length = 42.0
const walking_speed = 150.0
const seekers_gap = 50.0
const night_seconds = 1.4

// The way out to the hills is through the gap in the hedge.
const gate = Point { x: ground.gap_x, y: 146.0 }

const square = Point { x: 508.0, y: 438.0 }

pub data Walker { place: Point, stride: F64 = 0.0, gaze: F64 = 0.0 }

fn Walker.step_to(edit self, next: Point) {
  step = next - @place
  @stride = if step.length() < 0.05 { 0.0 } else { @stride + min(step.length() * 0.16, 0.6) }
  @gaze = if step.x.abs() > 0.05 { step.x.sign() } else { 0.0 }
  @place = next
}

pub type Stage {
  pub readonly time: F64 = 0.0,
  pub readonly end: Point,
  pub readonly lean: F64,
  pub readonly leprechaun: Walker,
  pub readonly night_left: F64 = 0.0,  // This runs from 1 down to 0 between two days.
  walkers: List<Walker>,
  towing_side: F64 = 1.0,
  day: Int,
}

// Everything starts where it belongs.
pub fn Stage.new(cue: Cue) -> Stage {
  end = resting_place(cue) else on_the_hills(0.0)
  Stage {
    end,
    lean: inward_from(end),
    leprechaun: Walker { place: ahead_of(end, 1.0) },
    walkers: Villager.all.map(who => Walker { place: destination(cue, who, 0.0) }),
    day: cue.day,
  }
}

pub fn Stage.walker(self, who: Villager) -> Walker { @walkers[Int(who)] }

pub fn Stage.advance(edit self, cue: Cue, seconds: F64) {
  @time += seconds
  @night_left = if cue.day > @day { 1.0 } else { max(@night_left - seconds / night_seconds, 0.0) }
  @day = cue.day
  @tow(resting_place(cue), seconds)
  for who in Villager.all {
    goal = destination(cue, who, @time)
    edit walker = @walkers[Int(who)]
    walker.step_to(walk(walker.place, goal, walking_speed * seconds))
  }
}

fn Stage.tow(edit self, rest: Point?, seconds: F64) {
  next = match rest {
    some(place) => @end + (place - @end) * easing(16.0, seconds)
    none => walk(@end, on_the_hills(@time), walking_speed * 1.25 * seconds)
  }

  if (next.x - @end.x).abs() > 20.0 * seconds { @towing_side = (next.x - @end.x).sign() }
  @end = next
  @lean += (inward_from(@end) - @lean) * easing(5.0, seconds)
  gap = ahead_of(@end, @towing_side) - @leprechaun.place
  @leprechaun.step_to(@leprechaun.place + gap * easing(20.0, seconds))
}

fn destination(cue: Cue, who: Villager, time: F64) -> Point {
  if cue.is_feast { return in_the_dance(who, time) }
  if cue.new_duties.get(who) is some(duty) { return point_at(land.doorstep(duty)) }
  place_in_line = cue.rota.away.position(who) else return point_at(land.spot_of(cue.rota, who))
  in_the_search(place_in_line, cue.rota.away.size, time)
}

// The seekers comb the hills in a line that lags behind the gold. They all turn together, so they
// keep their distance.
fn in_the_search(place_in_line: Int, seekers: Int, time: F64) -> Point {
  middle = gate.x + (on_the_hills(time - 4.0).x - gate.x) * 0.75
  Point { x: middle + seekers_gap * (F64(seekers - 1) / 2.0 - F64(place_in_line)), y: 128.0 }
}

fn resting_place(cue: Cue) -> Point? {
  if cue.is_feast { square.shifted(80.0, -22.0) } else { cue.parked_at.map(point_at) }
}

// At the feast, everyone dances in a ring round the well.
fn in_the_dance(who: Villager, time: F64) -> Point {
  angle = F64(Int(who)) * tau / F64(Villager.all.size) + time * 0.4
  square.shifted(angle.cos() * 150.0, angle.sin() * 88.0)
}

fn on_the_hills(time: F64) -> Point { Point { x: gate.x + 300.0 * (time * 0.2).sin(), y: 124.0 } }

// Takes one step, by way of the gate if it's bound for the hills.
fn walk(from: Point, goal: Point, step: F64) -> Point {
  is_leaving = goal.y < gate.y and from.y > gate.y
  next = from.toward(if is_leaving { gate } else { goal }, step)
  if next == goal { goal } else { round_obstacles(next, step) }
}

// Someone who bumps into a house or a tree is pushed to its edge and a little along, so they slide
// round it.
fn round_obstacles(place: Point, step: F64) -> Point {
  for obstacle in land.obstacles {
    (center, radius) = (point_at(obstacle.center), F64(obstacle.radius))
    gap = place - center
    if gap.length() < radius {
      angle = gap.y.atan2(gap.x) + 0.15 * step / radius
      return center + Point { x: angle.cos(), y: angle.sin() } * radius
    }
  }

  place
}

fn ahead_of(end: Point, side: F64) -> Point {
  x = end.x + side * rope_length * perspective(end)
  Point { x: x.clamp(14.0, ground.width - 14.0), y: end.y + 3.0 }
}

// Things shrink as they go off toward the hills.
pub fn perspective(place: Point) -> F64 { (0.5 + (place.y - 124.0) / 120.0).clamp(0.5, 1.0) }

// The rainbow arches toward the middle of the map, so that most of it shows.
fn inward_from(end: Point) -> F64 {
  if end.x < ground.width / 2.0 { 1.0 } else { -1.0 }
}

// The part of a gap to close in one frame, so that it shrinks at the same rate on any screen.
fn easing(rate: F64, seconds: F64) -> F64 { 1.0 - (-rate * seconds).exp() }
