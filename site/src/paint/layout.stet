// Finds room on the map for the lettering, so that none of it covers any other.
import ./ground

pub data Rect { left: F64, top: F64, width: F64, height: F64 }

pub fn Rect.right(self) -> F64 { @left + @width }

pub fn Rect.bottom(self) -> F64 { @top + @height }

fn Rect.is_apart_from(self, other: Rect) -> Bool {
  @right() <= other.left
    or other.right() <= @left
    or @bottom() <= other.top
    or other.bottom() <= @top
}

pub fn Rect.kept_on_map(self) -> Rect {
  left = @left.clamp(4.0, ground.width - @width - 4.0)
  Rect { ..self, left, top: @top.clamp(2.0, ground.height - @height - 2.0) }
}

const gap = 2.0

// The nearest place to the wanted one that's clear of all those that are taken.
pub fn room_near(wanted: Rect, taken: [Rect]) -> Rect? {
  claim if result is some(room) { is_clear(room, taken) }

  if is_clear(wanted, taken) { return wanted }

  // Across and down, the nearest room is either level with the wanted one or just past an edge.
  lefts =
    [wanted.left] + taken.flat_map(other => [other.left - gap - wanted.width, other.right() + gap])
  tops =
    [wanted.top] + taken.flat_map(other => [other.top - gap - wanted.height, other.bottom() + gap])
  var nearest: Rect? = none, least = F64.infinity()
  for left in lefts {
    for top in tops {
      room = Rect { ..wanted, left, top }.kept_on_map()
      distance = (room.left - wanted.left).hypot(room.top - wanted.top)
      if distance < least and is_clear(room, taken) { (nearest, least) = (some(room), distance) }
    }
  }

  nearest
}

fn is_clear(room: Rect, taken: [Rect]) -> Bool { taken.all(other => room.is_apart_from(other)) }
