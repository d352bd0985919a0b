import ./cast { Duty, first_holder }
import ./helpers { deluge, drawn_game, replay, win_at_par }
import ./tales { Tale }

test "three rainbows are enough to unstick the village" {
  chases = replay(win_at_par(:ballystill))
  expect chases.map(chase => chase.seekers) == [[:gran, :declan], [:bridie, :fergal], [:gran]]
  expect chases.map(chase => chase.after.count_in_place()) == [4, 8, 10]
  expect chases.map(chase => chase.after.is_unstuck()) == [false, false, true]
  expect chases.size == Tale.ballystill.par
}

test "a rainbow that nobody sees changes nothing" {
  chase = Chase(Village(), deluge(600, 220))
  expect chase.seekers.is_empty() and chase.reunions.is_empty()
  for duty in Duty.all {
    expect chase.after.rota.holder(duty) == first_holder(:usual, duty)
  }
}

test "in any game, each reunion tells what became of the duty" (seed: u32, plans: List<Plan>) {
  for chase in drawn_game(seed) + replay(plans) {
    expect chase.reunions.size == chase.seekers.sum(who => chase.before.rota.duties_of(who).size)
    for reunion in chase.reunions {
      holder = chase.after.rota.holder(reunion.duty)
      if reunion.outcome == :handed_back { expect holder == reunion.seeker }
      if reunion.outcome is :refused | :passed_on { expect holder == reunion.stand_in }
    }
  }
}
