import random
import ../rules/chase { Plan, Spell, replay, who_can_see }
import ../rules/sight { Spot }
import ../rules/village { Village }

// Reads the words as a player would: these are the names that come straight after "lure".
fn told_to_lure(words: Str) -> List<Villager> {
  (_, some(rest)) = words.replace("Lure", "lure").cut_text("lure") else return []
  var named = List<Villager>()
  for word in rest.replace(",", "").words() {
    if word is "away" | "just" | "and" { continue }
    named.push(Villager.all.first_where(who => who.called == word) else break)
  }

  named
}

// Tows the rainbow all over the meadow, in long steps and then to every spot that there is.
fn spot_seen_by(village: Village, seekers: [Villager]) -> Spot? {
  for step in [13, 3, 1] {
    for x in 20..=980 by step {
      for y in 150..=645 by step {
        if who_can_see(village, Spot { x, y }) == seekers { return Spot { x, y } }
      }
    }
  }

  none
}

test "in a new game, those whom Quill's and Fergal's readings name can be lured together" {
  seekers = told_to_lure(reading(Rota(), each(Villager.quill, :fergal)))
  expect not seekers.is_empty()
  expect spot_seen_by(Village(), seekers) is not none
}

test "a reading names the talent, and what's in the way" {
  expect reading(Rota(), :tom)
    == "Tom is a born baker. Lure away Bridie and Mossie, and keep the rainbow out of Tom's sight."
  expect reading(Rota(), :gran)
    == "Gran is a born shepherd. That takes 5 hours, with only 4 to spare. First lure Gran away, so that someone else takes over as family tyrant."
  expect reading(Village().after_setting_out([:gran]).rota, :nuala).contains("only needs two days")
}

test "in any game, luring those whom a reading names clears the way" (
  plans: List<Plan>,
  who: Villager,
) {
  rota = (replay(plans).last()?.after else Village()).rota
  if rota.holder(who.talent) == who or not rota.has_time(who, who.talent) { return }

  var cleared = copy rota
  cleared.send_away(in_the_way(rota, who))
  expect cleared.holder(who.talent) is none and cleared.successor(who.talent) == who
}

type Rainbows = Int where 0 <= it <= 8

// Generated plans lean toward the map's corners, where nobody sees them, so these come from a seed.
fn some_village(seed: u32, rainbows: Rainbows) -> Village {
  var rng = random.new(seed), plans = List<Plan>()
  for _ in 0..rainbows {
    end = Spot { x: 20 + rng.below(961), y: 150 + rng.below(496) }
    plans.push(Plan { end, spell: Spell.all[rng.below(Spell.all.size)] })
  }

  replay(plans).last()?.after else Village()
}

test "in any game, the rainbow can be parked where just those whom a reading names see it" (
  seed: u32,
  rainbows: Rainbows,
  who: Villager,
) {
  village = some_village(seed, rainbows)
  seekers = told_to_lure(reading(village.rota, who))
  if not seekers.is_empty() { expect spot_seen_by(village, seekers) is not none }
}
