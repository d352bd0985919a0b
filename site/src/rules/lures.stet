// The rainbows that a player could really send out, found by surveying the meadow.
import ./cast { Villager }
import ./chase { Spell, who_can_see }
import ./land { is_on_meadow, meadow_end, meadow_start }
import ./sight { Spot }
import ./village { Village }

// The surveyed spots are this far apart, so every square of this width has one in it.
const stride = 10

pub spec fn is_surveyed(spot: Spot) -> Bool {
  is_on_meadow(spot) and spot.x % stride == 0 and spot.y % stride == 0
}

// No patch of meadow is overlooked if it holds a square that's 10 units wide.
pub proof fn every_square_is_surveyed(corner: Spot, opposite: Spot) {
  require is_on_meadow(corner) and is_on_meadow(opposite)
  require opposite.x == corner.x + 9 and opposite.y == corner.y + 9
  claim any spot: Spot {
    is_surveyed(spot) and corner.x <= spot.x <= opposite.x and corner.y <= spot.y <= opposite.y
  }

  prove is_surveyed(Spot { x: opposite.x / stride * stride, y: opposite.y / stride * stride })
}

// What a rainbow does depends only on who sees it, and for how long.
pub data Lure { seekers: List<Villager>, spell: Spell }

pub spec fn Lure.is_no_harder_than(self, other: Lure) -> Bool {
  @seekers.size < other.seekers.size
    or (@seekers.size == other.seekers.size and @spell.days <= other.spell.days)
}

// There's room to park where just these people see the rainbow, and it can shine there. Anything
// less than a square 10 units wide is too small to find with a finger.
pub spec fn can_lure(village: Village, seekers: [Villager]) -> Bool {
  not seekers.is_empty() and any corner: Spot { is_room_for(village, seekers, corner) }
}

// The square with that top left corner is on the meadow, and just these people see each spot of it.
spec fn is_room_for(village: Village, seekers: [Villager], corner: Spot) -> Bool {
  is_on_meadow(corner)
    and corner.x + 9 <= meadow_end.x
    and corner.y + 9 <= meadow_end.y
    and every end: Spot { not is_in_square(end, corner) or who_can_see(village, end) == seekers }
}

spec fn is_in_square(spot: Spot, corner: Spot) -> Bool {
  corner.x <= spot.x <= corner.x + 9 and corner.y <= spot.y <= corner.y + 9
}

// The fewest seekers come first, and then the shortest spell. In a tie, the one with more room to
// park in is easier to find.
pub fn lures_by_ease(village: Village) -> List<Lure> {
  claim every lure in result { can_lure(village, lure.seekers) }
  claim every end: Spot {
    every spell: Spell {
      seekers = who_can_see(village, end)
      if is_surveyed(end) and not seekers.is_empty() { result.has(Lure { seekers, spell }) }
    }
  }

  claim every later in 0..result.size {
    every earlier in 0..later { result[earlier].is_no_harder_than(result[later]) }
  }

  room = survey(village)
  lures = room.keys().flat_map(seekers => Spell.all.map(spell => Lure { seekers, spell }))
  prove every seekers, _ in room {
    every spell: Spell { lures.has(Lure { seekers, spell }) }
  }

  lures.sorted_by(lure => (lure.seekers.size, lure.spell.days, -room[lure.seekers]))
}

// Counts the spots that each group of people would see. A rainbow that nobody sees can't shine.
fn survey(village: Village) -> Map<List<Villager>, Int> {
  claim every seekers, _ in result { can_lure(village, seekers) }
  claim every end: Spot { is_counted(village, result, end) }

  var room = Map<List<Villager>, Int>()
  for x in meadow_start.x..=meadow_end.x by stride {
    invariant x % stride == 0
    invariant every end: Spot { end.x >= x or is_counted(village, room, end) }

    for y in meadow_start.y..=meadow_end.y by stride {
      invariant every end: Spot {
        end.x > x or (end.x == x and end.y >= y) or is_counted(village, room, end)
      }

      seekers = who_can_see(village, Spot { x, y })
      if not seekers.is_empty() { room.get_or_insert(seekers, 0) += 1 }
    }
  }

  room
}

spec fn is_counted(village: Village, room: Map<List<Villager>, Int>, end: Spot) -> Bool {
  seekers = who_can_see(village, end)
  not is_surveyed(end) or seekers.is_empty() or room.has(seekers)
}
