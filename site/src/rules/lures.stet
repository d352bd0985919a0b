// The rainbows that a player could really send out, found by surveying the meadow.
import ./cast { Villager }
import ./chase { Spell, who_can_see }
import ./land { is_on_meadow, meadow_end, meadow_start }
import ./sight { Spot }
import ./village { Village }

// The surveyed spots are this far apart, so every square of this width has one in it.
const stride = 10

// What a rainbow does depends only on who sees it, and for how long.
pub data Lure { seekers: List<Villager>, spell: Spell }

// The rainbow can be parked where just these people see it, and it can shine there.
pub spec fn can_lure(village: Village, seekers: [Villager]) -> Bool {
  not seekers.is_empty()
    and any end: Spot { is_on_meadow(end) and who_can_see(village, end) == seekers }
}

// The fewest seekers come first, and then the shortest spell. In a tie, the one with more room to
// park in is easier to find.
pub fn lures_by_ease(village: Village) -> List<Lure> {
  claim every lure in result { can_lure(village, lure.seekers) }

  room = survey(village)
  room.keys()
    .flat_map(seekers => Spell.all.map(spell => Lure { seekers, spell }))
    .sorted_by(lure => (lure.seekers.size, lure.spell.days, -room[lure.seekers]))
}

// Counts the spots that each group of people would see. A rainbow that nobody sees can't shine.
fn survey(village: Village) -> Map<List<Villager>, Int> {
  claim every seekers, _ in result { can_lure(village, seekers) }

  var room = Map<List<Villager>, Int>()
  for x in meadow_start.x..=meadow_end.x by stride {
    for y in meadow_start.y..=meadow_end.y by stride {
      seekers = who_can_see(village, Spot { x, y })
      if not seekers.is_empty() { room.get_or_insert(seekers, 0) += 1 }
    }
  }

  room
}
