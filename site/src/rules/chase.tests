import ./cast { Duty, first_feeling, first_holder }

fn plan(x: sight.Across, y: sight.Down, spell: Spell) -> Plan { Plan { end: Spot { x, y }, spell } }

test "three rainbows are enough to unstick the village" {
  chases = replay([plan(730, 300, :soak), plan(260, 560, :soak), plan(150, 210, :shower)])
  expect chases.map(chase => chase.seekers) == [[:gran, :declan], [:bridie, :fergal], [:gran]]
  expect chases.map(chase => chase.after.count_in_place()) == [4, 8, 10]
  expect chases.map(chase => chase.after.is_unstuck()) == [false, false, true]
  expect chases.size == fewest_known
}

test "a rainbow that nobody sees changes nothing" {
  chase = Chase(Village(), plan(600, 220, :deluge))
  expect chase.seekers.is_empty() and chase.reunions.is_empty()
  for duty in Duty.all { expect chase.after.rota.holder(duty) == first_holder(duty) }
}

// This is the vacancy rule again, in the brief's words and with none of the rota's code.
fn expected_holders(before: Village, gone: [Villager]) -> List<Villager?> {
  var holders = Duty.all.map(duty => before.rota.holder(duty))
  for edit holder in holders {
    if holder is some(who) and gone.has(who) { holder = none }
  }

  for duty in Duty.all {
    if holders[Int(duty)] is not none { continue }
    var most_willing = 0
    for who in Villager.all {
      busy = Duty.all.filter(other => holders[Int(other)] == who).sum(other => other.hours)
      willingness = if not before.rota.awakened.has(who) {
        first_feeling(who, duty).willingness
      } else if who.talent == duty {
        5
      } else {
        0
      }

      if not gone.has(who) and busy + duty.hours <= who.hours and willingness > most_willing {
        most_willing = willingness
        holders[Int(duty)] = who
      }
    }
  }

  holders
}

test "in any game, the first morning's handovers match a plain model" (plans: List<Plan>) {
  for chase in replay(plans) {
    holders = Duty.all.map(duty => chase.days[0].rota.holder(duty))
    expect holders == expected_holders(chase.before, chase.seekers)
  }
}

test "in any game, each reunion tells what became of the duty" (plans: List<Plan>) {
  for chase in replay(plans) {
    expect chase.reunions.size == chase.seekers.sum(who => chase.before.rota.duties_of(who).size)
    for reunion in chase.reunions {
      holder = chase.after.rota.holder(reunion.duty)
      if reunion.outcome == :handed_back { expect holder == reunion.seeker }
      if reunion.outcome is :refused | :passed_on { expect holder == reunion.stand_in }
    }
  }
}
