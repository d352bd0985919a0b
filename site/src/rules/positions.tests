// Plays every rainbow that there is, from every position that a player can reach.
import ./cast { Duty, Villager }
import ./chase { Spell, after_luring, fewest_known, who_can_see }
import ./helpers { drawn_game }
import ./land { doorstep, meadow_end, meadow_start, obstacles, spot_of }
import ./rota { Rota }
import ./sight { Spot, can_see }
import ./village { Village }

// A position is who holds what and who knows their talent, as one number. The plain model in
// model.tests shows that a chase depends on nothing else.
fn position_of(village: Village) -> Int {
  var number = 0
  for duty in Duty.all {
    number = number * 11 + if village.rota.holder(duty) is some(who) { Int(who) } else { 10 }
  }

  for who in Villager.all {
    number = number * 2 + if village.rota.awakened.has(who) { 1 } else { 0 }
  }

  number
}

// Everywhere that anyone can stand, and the meadow in patches that the same places see.
data Meadow { places: List<Spot>, patches: Map<List<Bool>, Int> }

fn Meadow.new() -> Meadow {
  var idle = Rota()
  for duty in Duty.all { idle.vacate(duty) }
  places = Duty.all.map(doorstep) + Villager.all.map(who => spot_of(idle, who))

  var patches = Map<List<Bool>, Int>()
  for x in meadow_start.x..=meadow_end.x {
    for y in meadow_start.y..=meadow_end.y {
      patches.get_or_insert(places.map(place => can_see(place, Spot { x, y }, obstacles)), 0) += 1
    }
  }

  Meadow { places, patches }
}

// Each group that can be lured, and how many spots are seen by just them.
fn Meadow.groups(self, village: Village) -> Map<List<Villager>, Int> {
  place_of = Villager.all.map(
    who => @places.find(spot_of(village.rota, who)) else panic("someone stands in a new place")
  )

  var groups = Map<List<Villager>, Int>()
  for is_seen_from, spots in @patches {
    seekers = Villager.all.filter(who => is_seen_from[place_of[Int(who)]])
    if not seekers.is_empty() { groups.get_or_insert(seekers, 0) += spots }
  }

  groups
}

test "the patches give the same groups as trying every spot does" {
  (meadow, village) = (Meadow(), drawn_game(1)[2].after)
  var groups = Map<List<Villager>, Int>()
  for x in 20..=980 {
    for y in 150..=645 {
      seekers = who_can_see(village, Spot { x, y })
      if not seekers.is_empty() { groups.get_or_insert(seekers, 0) += 1 }
    }
  }

  expect meadow.groups(village) == groups
}

// A player shouldn't have to hunt for a sliver of meadow, so a way to win needs this many spots.
const roomy = 1000

data Reached { is_won: Bool, fewest_rainbows: Int, roomy_moves_lead_to: List<Int> = [] }

// The search is breadth first, so it comes to each position by the fewest rainbows.
fn every_position() -> Map<Int, Reached> {
  meadow = Meadow()
  var positions = Map<Int, Reached>(), waiting = Deque<Village>()
  positions[position_of(Village())] = Reached { is_won: false, fewest_rainbows: 0 }
  waiting.push_back(Village())
  while waiting.pop_front() is some(village) {
    here = position_of(village)
    fewest_rainbows = positions[here].fewest_rainbows + 1
    for seekers, spots in meadow.groups(village) {
      for spell in Spell.all {
        after = after_luring(village, seekers, spell)
        there = position_of(after)
        if spots >= roomy { positions[here].roomy_moves_lead_to.push(there) }
        if positions.has(there) { continue }
        positions[there] = Reached { is_won: after.is_unstuck(), fewest_rainbows }

        // No rainbow shines once the game is won.
        if not after.is_unstuck() { waiting.push_back(after) }
      }
    }
  }

  positions
}

fn winnable_within(rainbows: Int, positions: Map<Int, Reached>) -> Set<Int> {
  var winnable = Set<Int>()
  for _ in 0..=rainbows {
    var wider = Set<Int>()
    for position, reached in positions {
      if reached.is_won or reached.roomy_moves_lead_to.any(next => winnable.has(next)) {
        wider.add(position)
      }
    }

    winnable = wider
  }

  winnable
}

test "every position can still be won, and the game can't be won with two rainbows" {
  set_time_limit(10m)
  positions = every_position()

  // A change to the cast or the map changes this count, and the README gives it too.
  expect positions.size == 27_431

  wins = positions.values().filter(reached => reached.is_won)
  expect wins.map(reached => reached.fewest_rainbows) == [3] and fewest_known == 3
  expect winnable_within(6, positions).size == positions.size
}
