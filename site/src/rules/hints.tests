import ./helpers { drawn_game, replay }

fn expect_just_those_in_the_way(rota: Rota, who: Villager) {
  (duty, people) = (who.talent, in_the_way(rota, who))
  cleared = rota.without(people)
  expect cleared.holder(duty) is none and cleared.successor(duty) == who

  for stayer in people {
    left = rota.without(people.filter(other => other != stayer))
    expect stayer != who and (left.holder(duty) else left.successor(duty)) == stayer
  }
}

test "in any game, the way is clear once those who are in it have gone, and not if one of them stays" (
  seed: u32,
  plans: List<Plan>,
) {
  for village in [Village()] + (drawn_game(seed) + replay(plans)).map(chase => chase.after) {
    for who in Villager.all {
      if village.rota.holder(who.talent) != who and village.rota.has_time(who, who.talent) {
        expect_just_those_in_the_way(village.rota, who)
      }
    }
  }
}
