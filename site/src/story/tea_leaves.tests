import ../rules/chase { Plan, replay }
import ../rules/village { Village }

test "a reading names the talent, and what's in the way" {
  expect reading(Rota(), :tom)
    == "Tom is a born baker. Lure away Bridie and Mossie, and keep the rainbow out of Tom's sight."
  expect reading(Rota(), :gran)
    == "Gran is a born shepherd. That takes 5 hours, with only 4 to spare. First lure Gran away, so that someone else takes over as family tyrant."
  expect reading(Village().after_setting_out([:gran]).rota, :nuala).contains("only needs two days")
}

test "in any game, luring those whom a reading names clears the way" (
  plans: List<Plan>,
  who: Villager,
) {
  rota = (replay(plans).last()?.after else Village()).rota
  if rota.holder(who.talent) == who or not rota.has_time(who, who.talent) { return }

  var cleared = copy rota
  cleared.send_away(in_the_way(rota, who))
  expect cleared.holder(who.talent) is none and cleared.successor(who.talent) == who
}
