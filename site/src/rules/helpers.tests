// Rainbows and games for any test to play.
import random
import ./chase { Chase, Plan, Spell, who_can_see }
import ./land { meadow_end, meadow_start }
import ./sight { Across, Down, Spot }
import ./tales { Tale }
import ./village { Village }
import ./homecoming
import ./cast { Beginning }

pub fn shower(x: Across, y: Down) -> Plan { Plan { end: Spot { x, y }, spell: :shower } }

pub fn soak(x: Across, y: Down) -> Plan { Plan { end: Spot { x, y }, spell: :soak } }

pub fn deluge(x: Across, y: Down) -> Plan { Plan { end: Spot { x, y }, spell: :deluge } }

pub fn win_at_par(tale: Tale) -> List<Plan> {
  match tale {
    :ballystill => [soak(730, 300), soak(260, 560), shower(150, 210)]
    :bread_and_iron => [shower(290, 590), shower(270, 240)]
    :fair => [soak(740, 250), shower(160, 500), shower(50, 180)]
    :bad_knee => [shower(790, 580), soak(790, 330), soak(380, 430), shower(50, 180)]
    :wedding => [soak(490, 340), shower(310, 560), shower(740, 250), soak(480, 260)]
    :topsy_turvy => [
      shower(270, 240), soak(790, 330), shower(740, 250), shower(110, 410), shower(50, 180),
    ]
  }
}

// A win of Ballystill, as it was saved before there were tales. It's written out, so that it can't
// follow a change to how saves are written.
pub const old_save = `{"plans":[{"end":{"x":730,"y":300},"spell":"soak"},{"end":{"x":260,"y":560},"spell":"soak"},{"end":{"x":150,"y":210},"spell":"shower"}]}`

// Unlike a telling, this plays every plan, even one that nobody sees.
pub fn replay(plans: [Plan]) -> List<Chase> {
  var chases = List<Chase>()
  for plan in plans {
    chases.push(Chase(chases.last()?.after else Village(), plan))
  }

  chases
}

pub fn village_after(plans: [Plan]) -> Village { replay(plans).last()?.after else Village() }

fn drawn_plan(edit rng: random.Rng) -> Plan {
  end = Spot {
    x: meadow_start.x + rng.below(meadow_end.x - meadow_start.x + 1),
    y: meadow_start.y + rng.below(meadow_end.y - meadow_start.y + 1),
  }

  Plan { end, spell: Spell.all[rng.below(Spell.all.size)] }
}

// Random rainbows seldom win, so these begin with some of those that do. Not all of them can shine.
pub fn drawn_plans(tale: Tale, seed: u32) -> List<Plan> {
  var rng = random.new(seed)
  var plans: List<Plan> = win_at_par(tale)[..rng.below(tale.par + 1)]
  for _ in 0..rng.below(8) { plans.push(drawn_plan(edit rng)) }
  plans
}

// Generated plans lean toward the map's corners, where nobody sees them. These come from a seed,
// and somebody sees every one, as the page insists.
pub fn drawn_game(seed: u32, beginning: Beginning = :usual) -> List<Chase> {
  var rng = random.new(seed), chases = List<Chase>()
  while chases.size < 12 {
    village = chases.last()?.after else Village(beginning)
    plan = drawn_plan(edit rng)
    if not who_can_see(village, plan.end).is_empty() { chases.push(Chase(village, plan)) }
  }

  chases
}

// The village after so many rainbows from a seed, whether or not anybody sees them.
pub fn drawn_village(seed: u32, rainbows: Int) -> Village {
  var rng = random.new(seed), plans = List<Plan>()
  for _ in 0..rainbows { plans.push(drawn_plan(edit rng)) }
  village_after(plans)
}

// Generated seeds are often alike, and only one chase in hundreds has three talents in a row. There
// are a thousand games from each beginning.
pub fn a_thousand_games() -> List<Chase> {
  seeds = List.filled_by(1000, seed => u32(seed))
  Beginning.all.flat_map(beginning => seeds.flat_map(seed => drawn_game(seed, beginning)))
}

test "a thousand games reach the rare turns of the story" {
  chases = a_thousand_games()
  expect chases.all(chase => not chase.seekers.is_empty())
  for outcome in homecoming.Outcome.all {
    expect chases.any(chase => chase.reunions.any(reunion => reunion.outcome == outcome))
  }

  for day in [2, 4, 6] { expect chases.any(chase => finds_a_talent_on(chase, day)) }

  expect chases.any(chase => chase.seekers.size >= 4)
  expect chases.any(chase => chase.after.rota.posts.size < cast.Duty.all.size)
  expect chases.any(chase => chase.after.count_in_place() < chase.before.count_in_place())
  expect chases.any(chase => chase.after.is_unstuck())
}

fn finds_a_talent_on(chase: Chase, day: Int) -> Bool {
  day <= chase.last_day()
    and chase.days[day].rota.awakened.size > chase.days[day - 1].rota.awakened.size
}
