// Games for the rules' tests to play.
import random
import ./chase { Chase, Plan, Spell, who_can_see }
import ./land { meadow_end, meadow_start }
import ./sight { Spot }
import ./village { Village }
import ./homecoming
import ./cast { Beginning }

// Generated plans lean toward the map's corners, where nobody sees them. These come from a seed,
// and somebody sees every one, as the page insists.
pub fn drawn_game(seed: u32, beginning: Beginning = :usual) -> List<Chase> {
  var rng = random.new(seed), chases = List<Chase>()
  while chases.size < 12 {
    village = chases.last()?.after else Village(beginning)
    end = Spot {
      x: meadow_start.x + rng.below(meadow_end.x - meadow_start.x + 1),
      y: meadow_start.y + rng.below(meadow_end.y - meadow_start.y + 1),
    }

    if who_can_see(village, end).is_empty() { continue }
    chases.push(Chase(village, Plan { end, spell: Spell.all[rng.below(Spell.all.size)] }))
  }

  chases
}

// Generated seeds are often alike, and only one chase in hundreds has three talents in a row. There
// are a thousand games from each beginning.
pub fn a_thousand_games() -> List<Chase> {
  seeds = List.filled_by(1000, seed => u32(seed))
  Beginning.all.flat_map(beginning => seeds.flat_map(seed => drawn_game(seed, beginning)))
}

test "a thousand games reach the rare turns of the story" {
  chases = a_thousand_games()
  expect chases.all(chase => not chase.seekers.is_empty())
  for outcome in homecoming.Outcome.all {
    expect chases.any(chase => chase.reunions.any(reunion => reunion.outcome == outcome))
  }

  for day in [2, 4, 6] { expect chases.any(chase => finds_a_talent_on(chase, day)) }

  expect chases.any(chase => chase.seekers.size >= 4)
  expect chases.any(chase => chase.after.rota.posts.size < cast.Duty.all.size)
  expect chases.any(chase => chase.after.count_in_place() < chase.before.count_in_place())
  expect chases.any(chase => chase.after.is_unstuck())
}

fn finds_a_talent_on(chase: Chase, day: Int) -> Bool {
  day <= chase.last_day()
    and chase.days[day].rota.awakened.size > chase.days[day - 1].rota.awakened.size
}
