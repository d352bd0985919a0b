// Plays every rainbow that there is, from every position that a player can reach.
import ./cast { Duty, Villager }
import ./chase { Spell, luring, who_can_see }
import ./helpers { drawn_game, win_at_par }
import ./land { doorstep, meadow_end, meadow_start, obstacles, spot_of }
import ./rota { Rota }
import ./sight { Spot, can_see }
import ./tales { Tale, terms_of, wish_of }
import ./telling { Telling }
import ./terms { Terms }
import ./village { Village }

// A position is who holds what and who knows their talent, as one number. The plain model in
// model.tests shows that a chase depends on nothing else.
fn position_of(village: Village) -> Int {
  var number = 0
  for duty in Duty.all {
    number = number * 11 + if village.rota.holder(duty) is some(who) { Int(who) } else { 10 }
  }

  for who in Villager.all {
    number = number * 2 + if village.rota.awakened.has(who) { 1 } else { 0 }
  }

  number
}

// Everywhere that anyone can stand, and the meadow in patches that the same places see.
data Meadow { places: List<Spot>, patches: Map<List<Bool>, Int> }

fn Meadow.new() -> Meadow {
  var idle = Rota()
  for duty in Duty.all { idle.vacate(duty) }
  places = Duty.all.map(doorstep) + Villager.all.map(who => spot_of(idle, who))

  var patches = Map<List<Bool>, Int>()
  for x in meadow_start.x..=meadow_end.x {
    for y in meadow_start.y..=meadow_end.y {
      patches.get_or_insert(places.map(place => can_see(place, Spot { x, y }, obstacles)), 0) += 1
    }
  }

  Meadow { places, patches }
}

// Each group that can be lured, and how many spots are seen by just them.
fn Meadow.groups(self, village: Village) -> Map<List<Villager>, Int> {
  place_of = Villager.all.map(
    who => @places.find(spot_of(village.rota, who)) else panic("someone stands in a new place")
  )

  var groups = Map<List<Villager>, Int>()
  for is_seen_from, spots in @patches {
    seekers = Villager.all.filter(who => is_seen_from[place_of[Int(who)]])
    if not seekers.is_empty() { groups.get_or_insert(seekers, 0) += spots }
  }

  groups
}

test "the patches give the same groups as trying every spot does" {
  (meadow, village) = (Meadow(), drawn_game(1)[2].after)
  var groups = Map<List<Villager>, Int>()
  for x in 20..=980 {
    for y in 150..=645 {
      seekers = who_can_see(village, Spot { x, y })
      if not seekers.is_empty() { groups.get_or_insert(seekers, 0) += 1 }
    }
  }

  expect meadow.groups(village) == groups
}

// A player shouldn't have to hunt for a sliver of meadow, so a way to win needs this many spots.
const roomy = 1000

data Reached { is_won: Bool, fewest_rainbows: Int, roomy_moves_lead_to: List<Int> = [] }

// The search is breadth first, so it comes to each position by the fewest rainbows.
fn every_position() -> Map<Int, Reached> {
  meadow = Meadow()
  var positions = Map<Int, Reached>(), waiting = Deque<Village>()
  positions[position_of(Village())] = Reached { is_won: false, fewest_rainbows: 0 }
  waiting.push_back(Village())
  while waiting.pop_front() is some(village) {
    here = position_of(village)
    fewest_rainbows = positions[here].fewest_rainbows + 1
    for seekers, spots in meadow.groups(village) {
      for spell in Spell.all {
        after = luring(village, seekers, spell).after
        there = position_of(after)
        if spots >= roomy { positions[here].roomy_moves_lead_to.push(there) }
        if positions.has(there) { continue }
        positions[there] = Reached { is_won: after.is_unstuck(), fewest_rainbows }

        // No rainbow shines once the game is won.
        if not after.is_unstuck() { waiting.push_back(after) }
      }
    }
  }

  positions
}

fn winnable_within(rainbows: Int, positions: Map<Int, Reached>) -> Set<Int> {
  var winnable = Set<Int>()
  for _ in 0..=rainbows {
    var wider = Set<Int>()
    for position, reached in positions {
      if reached.is_won or reached.roomy_moves_lead_to.any(next => winnable.has(next)) {
        wider.add(position)
      }
    }

    winnable = wider
  }

  winnable
}

test "every position can still be won, and the game can't be won with two rainbows" {
  set_time_limit(10m)
  positions = every_position()

  // A change to the cast or the map changes this count, and the README gives it too.
  expect positions.size == 27_431

  wins = positions.values().filter(reached => reached.is_won)
  expect wins.map(reached => reached.fewest_rainbows) == [3] and Tale.ballystill.par == 3
  expect winnable_within(6, positions).size == positions.size
}

// A village in an unfinished tale, and the terms that are left to keep.
data Standing { village: Village, terms: Terms }

// Everywhere that one more rainbow can lead without breaking the terms.
fn one_rainbow_on(standings: [Standing], meadow: Meadow) -> List<Standing> {
  var next = Map<(Int, Int?), Standing>()
  for standing in standings {
    for seekers, _ in meadow.groups(standing.village) {
      for spell in Spell.all.filter(spell => standing.terms.have_time_for(spell)) {
        chase = luring(standing.village, seekers, spell)
        if standing.terms.first_breach(chase) is not none { continue }
        terms = Terms { ..standing.terms, days: standing.terms.days.map(days => days - spell.days) }
        next[(position_of(chase.after), terms.days)] = Standing { village: chase.after, terms }
      }
    }
  }

  next.values()
}

test "no tale can be won in fewer rainbows than par, wherever they're parked" {
  set_time_limit(10m)
  meadow = Meadow()
  for tale in Tale.all {
    var standings: List<Standing> = [
      Standing { village: Village(tale.beginning), terms: terms_of(tale) },
    ]
    for rainbows in 1..tale.par {
      standings = one_rainbow_on(standings, meadow)
      expect not standings.any(standing => wish_of(tale).is_granted_in(standing.village))

      // The search does come by the way that wins.
      on_the_way = position_of(Telling(tale, win_at_par(tale)[..rainbows]).village())
      expect standings.any(standing => position_of(standing.village) == on_the_way)
    }
  }
}

test "every tale can be won at par with room to park each rainbow" {
  meadow = Meadow()
  for tale in Tale.all {
    telling = Telling(tale, win_at_par(tale))
    expect telling.fate() == :won and telling.chases.size == tale.par
    for chase in telling.chases { expect meadow.groups(chase.before)[chase.seekers] >= roomy }
  }
}
