import ./chase { replay }
import ./helpers { drawn_game }

test "in any game, the way is clear once those who are in it have gone" (
  seed: u32,
  plans: List<Plan>,
) {
  for village in [Village()] + (drawn_game(seed) + replay(plans)).map(chase => chase.after) {
    rota = village.rota
    for who in Villager.all {
      if rota.holder(who.talent) == who or not rota.has_time(who, who.talent) { continue }

      var cleared = copy rota
      cleared.send_away(in_the_way(rota, who))
      expect cleared.holder(who.talent) is none and cleared.successor(who.talent) == who
    }
  }
}
