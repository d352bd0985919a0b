import ./chase { Plan, replay }

test "in any game, the way is clear once those who are in it have gone" (
  plans: List<Plan>,
  who: Villager,
) {
  rota = (replay(plans).last()?.after else Village()).rota
  if rota.holder(who.talent) == who or not rota.has_time(who, who.talent) { return }

  var cleared = copy rota
  cleared.send_away(in_the_way(rota, who))
  expect cleared.holder(who.talent) is none and cleared.successor(who.talent) == who
}
