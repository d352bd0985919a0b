// The rainbows that a player could really send out, found by surveying the meadow.
import ./cast { Villager }
import ./chase { Spell, who_can_see }
import ./land { is_on_meadow, meadow_end, meadow_start }
import ./sight { Spot, distance_squared }
import ./village { Village }

part proofs/lures

// A square of meadow this wide is room enough to park in. The surveyed spots are as far apart, so
// every such square has one in it.
const stride = 10

// What a rainbow does depends only on who sees it, and for how long.
pub data Lure { seekers: List<Villager>, spell: Spell }

pub spec fn Lure.is_no_harder_than(self, other: Lure) -> Bool {
  @seekers.size < other.seekers.size
    or (@seekers.size == other.seekers.size and @spell.days <= other.spell.days)
}

// There's room to park where just these people see the rainbow, and it can shine there. Anything
// less than a square 10 units wide is too small to find with a finger.
pub spec fn can_lure(village: Village, seekers: [Villager]) -> Bool {
  opaque
  not seekers.is_empty() and any corner: Spot { is_room_for(village, seekers, corner) }
}

// The square with that top left corner is on the meadow, and just these people see each spot of it.
spec fn is_room_for(village: Village, seekers: [Villager], corner: Spot) -> Bool {
  opaque
  fits_on_meadow(corner) and every end: Spot {
    not is_in_square(end, corner) or who_can_see(village, end) == seekers
  }
}

spec fn fits_on_meadow(corner: Spot) -> Bool {
  is_on_meadow(corner) and corner.x + 9 <= meadow_end.x and corner.y + 9 <= meadow_end.y
}

spec fn is_in_square(spot: Spot, corner: Spot) -> Bool {
  corner.x <= spot.x <= corner.x + 9 and corner.y <= spot.y <= corner.y + 9
}

// Of the lures that would serve, this is the easiest that there's room for.
pub fn easiest_lure(village: Village, would_serve: pure fn(Lure) -> Bool) -> Lure? {
  claim if result is some(lure) { can_lure(village, lure.seekers) and would_serve(lure) }
  claim every rival: Lure {
    if can_lure(village, rival.seekers) and would_serve(rival) {
      result is some(lure) and lure.is_no_harder_than(rival)
    }
  }

  survey = Survey(village)
  lures = survey.lures_by_ease()
  prove every rival: Lure { not can_lure(village, rival.seekers) or lures.has(rival) } by {
    overlooks_nobody(survey, village, rival.seekers)
  }

  // Looking for room is slow, so it's done last.
  for at, lure in lures {
    invariant every n in 0..at {
      not (can_lure(village, lures[n].seekers) and would_serve(lures[n]))
    }

    if would_serve(lure) and survey.has_room_for(village, lure.seekers) { return lure }
  }

  none
}

// A spot that just these people see. It's well inside their patch of meadow, with the most such
// spots around it.
pub fn parking_spot(village: Village, seekers: List<Villager>) -> Spot? {
  claim if can_lure(village, seekers) { result is not none }
  claim if result is some(end) { is_on_meadow(end) and who_can_see(village, end) == seekers }

  spots = surveyed_spots().filter(spot => who_can_see(village, spot) == seekers)
  prove every corner: Spot {
    not is_room_for(village, seekers, corner) or spots.has(surveyed_spot_in(corner))
  }

  spots.max_by(spot => spots.count(other => distance_squared(spot, other) <= 30 * 30))
}

// The surveyed spots that each group of people would see.
type Survey { spots: Map<List<Villager>, List<Spot>> }

spec fn Survey.covers(self, village: Village) -> Bool {
  opaque
  every end: Spot { not is_surveyed(end) or is_noted(village, @spots, end) }
}

spec fn is_surveyed(spot: Spot) -> Bool {
  is_on_meadow(spot) and spot.x % stride == 0 and spot.y % stride == 0
}

// A rainbow that nobody sees can't shine, so its spot is left out.
spec fn is_noted(village: Village, spots: Map<List<Villager>, List<Spot>>, end: Spot) -> Bool {
  seekers = who_can_see(village, end)
  seekers.is_empty() or (spots.get(seekers) is some(noted) and noted.has(end))
}

fn Survey.new(village: Village) -> Survey {
  claim result.covers(village)

  var spots = Map<List<Villager>, List<Spot>>()
  ends = surveyed_spots()
  for at, end in ends {
    invariant every n in 0..at { is_noted(village, spots, ends[n]) }

    seekers = who_can_see(village, end)
    if not seekers.is_empty() { spots.get_or_insert(seekers, []).push(end) }
  }

  Survey { spots }
}

fn surveyed_spots() -> List<Spot> {
  claim every spot: Spot { not is_surveyed(spot) or result.has(spot) }
  claim every spot in result { is_on_meadow(spot) }

  var spots = List<Spot>()
  for x in meadow_start.x..=meadow_end.x by stride {
    invariant x % stride == 0

    for y in meadow_start.y..=meadow_end.y by stride {
      invariant every spot: Spot {
        spot.x > x or (spot.x == x and spot.y >= y) or not is_surveyed(spot) or spots.has(spot)
      }

      spots.push(Spot { x, y })
    }
  }

  spots
}

// The fewest seekers come first, and then the shortest spell. In a tie, the one with more room to
// park in is easier to find.
fn Survey.lures_by_ease(self) -> List<Lure> {
  claim every lure: Lure { not @spots.has(lure.seekers) or result.has(lure) }

  claim every later in 0..result.size {
    every earlier in 0..later { result[earlier].is_no_harder_than(result[later]) }
  }

  lures = @spots.keys().flat_map(seekers => Spell.all.map(spell => Lure { seekers, spell }))
  lures.sorted_by(lure => (lure.seekers.size, lure.spell.days, -@spots[lure.seekers].size))
}

fn Survey.has_room_for(self, village: Village, seekers: List<Villager>) -> Bool {
  proved require @covers(village)
  claim result == can_lure(village, seekers)

  prove every corner: Spot { is_square_noted(self, village, seekers, corner) } by {
    every_square_is_surveyed(self, village, seekers, corner)
  }

  spots = @spots.get(seekers) else return false
  not seekers.is_empty() and spots.any(spot => has_room_at(village, seekers, spot))
}

// Tries each square that has the spot in it.
fn has_room_at(village: Village, seekers: [Villager], spot: Spot) -> Bool {
  claim result == any corner: Spot {
    is_in_square(spot, corner) and is_room_for(village, seekers, corner)
  }

  for x in max(spot.x - stride + 1, meadow_start.x)..=min(spot.x, meadow_end.x - stride + 1) {
    invariant every corner: Spot {
      corner.x >= x or not is_in_square(spot, corner) or not is_room_for(village, seekers, corner)
    }

    for y in max(spot.y - stride + 1, meadow_start.y)..=min(spot.y, meadow_end.y - stride + 1) {
      invariant every corner: Spot {
        corner.x != x
          or corner.y >= y
          or not is_in_square(spot, corner)
          or not is_room_for(village, seekers, corner)
      }

      if is_square_seen_by(village, seekers, Spot { x, y }) { return true }
    }
  }

  false
}

fn is_square_seen_by(village: Village, seekers: [Villager], corner: Spot) -> Bool {
  proved require fits_on_meadow(corner)
  claim result == is_room_for(village, seekers, corner)

  for x in corner.x..corner.x + stride {
    invariant every end: Spot {
      end.x >= x or not is_in_square(end, corner) or who_can_see(village, end) == seekers
    }

    for y in corner.y..corner.y + stride {
      invariant every end: Spot {
        end.x != x
          or end.y >= y
          or not is_in_square(end, corner)
          or who_can_see(village, end) == seekers
      }

      if who_can_see(village, Spot { x, y }) != seekers { return false }
    }
  }

  true
}
