// Finds room on the map for the lettering, so that none of it covers any other.
import ./ground
import ./point { Point }

pub data Rect { left: F64, top: F64, width: F64, height: F64 }

pub fn Rect.right(self) -> F64 { @left + @width }

pub fn Rect.bottom(self) -> F64 { @top + @height }

fn Rect.is_apart_from(self, other: Rect) -> Bool {
  @right() <= other.left
    or other.right() <= @left
    or @bottom() <= other.top
    or other.bottom() <= @top
}

pub fn Rect.kept_on_map(self) -> Rect {
  left = @left.clamp(4.0, ground.width - @width - 4.0)
  Rect { ..self, left, top: @top.clamp(2.0, ground.height - @height - 2.0) }
}

// The corners of a bubble's tail, which starts on the nearest part of its plate.
pub fn Rect.tail_to(self, head: Point) -> List<Point> {
  radius = @height / 2.0
  root = Point { x: head.x.clamp(@left + radius, @right() - radius), y: @top + radius }
  along = head - root
  across = Point { x: -along.y, y: along.x } * (radius / along.length())
  [root - across, root + across, head]
}

// Two such shapes are apart just when a line along one of their sides runs between them.
fn Rect.is_apart_from_triangle(self, triangle: [Point]) -> Bool {
  corners = [@left, @right()].flat_map(x => [@top, @bottom()].map(y => Point { x, y }))
  sides = [Point { x: 1.0 }, Point { y: 1.0 }]
    + List.filled_by(3, n => triangle[n] - triangle[(n + 1) % 3])
  sides.any(side => is_left_of(corners, triangle, side) or is_left_of(triangle, corners, side))
}

// Whether every one of these is to the left of all of those, looking along `side`.
fn is_left_of(these: [Point], those: [Point], side: Point) -> Bool {
  these.all(this => those.all(that => side.x * (that.y - this.y) >= side.y * (that.x - this.x)))
}

const gap = 2.0

// The nearest place to the wanted one that's clear of all those that are taken.
pub fn room_near(wanted: Rect, taken: [Rect]) -> Rect? {
  claim if result is some(room) { is_clear(room, taken) }

  nearest_room(wanted, taken, _ => true)
}

// A bubble and its tail keep off the faces, unless there's no other room for it.
pub fn room_for_bubble(wanted: Rect, head: Point, taken: [Rect], faces: [Rect]) -> Rect? {
  claim if result is some(room) { is_clear(room, taken) }

  off_faces = nearest_room(wanted, taken + faces, room => {
    tail = room.tail_to(head)
    faces.all(face => face.is_apart_from_triangle(tail))
  })

  if off_faces is none { room_near(wanted, taken) } else { off_faces }
}

fn nearest_room(wanted: Rect, taken: [Rect], suits: fn(Rect) -> Bool) -> Rect? {
  claim if result is some(room) { is_clear(room, taken) }

  if is_clear(wanted, taken) and suits(wanted) { return wanted }

  // Across and down, the nearest room is either level with the wanted one or just past an edge.
  lefts =
    [wanted.left] + taken.flat_map(other => [other.left - gap - wanted.width, other.right() + gap])
  tops =
    [wanted.top] + taken.flat_map(other => [other.top - gap - wanted.height, other.bottom() + gap])
  var nearest: Rect? = none, least = F64.infinity()
  for left in lefts {
    for top in tops {
      room = Rect { ..wanted, left, top }.kept_on_map()
      distance = (room.left - wanted.left).hypot(room.top - wanted.top)
      if distance < least and is_clear(room, taken) and suits(room) {
        (nearest, least) = (some(room), distance)
      }
    }
  }

  nearest
}

fn is_clear(room: Rect, taken: [Rect]) -> Bool { taken.all(other => room.is_apart_from(other)) }
