// Where everything has got to on the map. The rules say where things belong, and this walks them
// there.
import ../rules/cast { Villager }
import ../rules/rota { Rota }
import ../rules/sight { Spot }
import ./ground
import ./point { Point, point_at }

// What the map should be showing. `watchers` are those who can see the rainbow where it's parked.
pub data Cue { rota: Rota, end: Spot, watchers: List<Villager> }

const rope_length = 42.0

pub data Walker { place: Point, stride: F64 = 0.0, gaze: F64 = 0.0 }

fn Walker.step_to(edit self, next: Point) {
  step = next - @place
  @stride = if step.length() < 0.05 { 0.0 } else { @stride + min(step.length() * 0.16, 0.6) }
  if step.x.abs() > 0.05 { @gaze = step.x.sign() }
  @place = next
}

pub type Stage {
  pub readonly time: F64 = 0.0,
  pub readonly end: Point,
  pub readonly lean: F64,
  pub readonly leprechaun: Walker,
  towing_side: F64 = 1.0,
}

pub fn Stage.new(cue: Cue) -> Stage {
  end = point_at(cue.end)
  Stage { end, lean: inward_from(end), leprechaun: Walker { place: end.shifted(rope_length, 4.0) } }
}

// The rainbow arches toward the middle of the map, so that most of it shows.
fn inward_from(end: Point) -> F64 {
  if end.x < ground.width / 2.0 { 1.0 } else { -1.0 }
}

pub fn Stage.advance(edit self, cue: Cue, seconds: F64) {
  @time += seconds
  @tow(point_at(cue.end), seconds)
}

fn Stage.tow(edit self, goal: Point, seconds: F64) {
  gap = goal - @end
  if gap.x.abs() > 4.0 { @towing_side = gap.x.sign() }
  @end = @end + gap * easing(16.0, seconds)
  @lean += (inward_from(@end) - @lean) * easing(5.0, seconds)

  ahead = @end.shifted(@towing_side * rope_length, 4.0)
  ahead_on_map = Point { ..ahead, x: ahead.x.clamp(14.0, ground.width - 14.0) }
  @leprechaun.step_to(
    @leprechaun.place + (ahead_on_map - @leprechaun.place) * easing(20.0, seconds)
  )
}

// The part of a gap to close in one frame, so that it shrinks at the same rate on any screen.
fn easing(rate: F64, seconds: F64) -> F64 { 1.0 - (-rate * seconds).exp() }
