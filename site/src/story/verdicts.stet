// The words for how a tale has ended.
import ../rules/cast { Villager }
import ../rules/tales { wish_of }
import ../rules/telling { Telling }
import ./card { Card }
import ./duties { as_label }
import ./people
import ./words { names }

pub fn on_win(telling: Telling) -> Text {
  (used, par) = (telling.chases.size, telling.tale.par)
  took = "It took {used.with_noun("rainbow", "rainbows")} and {telling.days_used()} days."
  if used <= par { return "{took} No leprechaun you know of has done better." }
  "{took} Your cousin in Kerry claims that it can be done in {par}, and for once he isn't lying."
}

pub fn why_out_of_days(telling: Telling) -> Text {
  village = telling.village()
  waiting = wish_of(telling.tale).people().filter(who => not village.rota.is_in_place(who))
  "All {telling.days_used()} days are gone, with {names(waiting)} still not in the right place."
}

// What became of each villager who is in their right place.
pub fn epilogues(telling: Telling) -> List<Card> {
  village = telling.village()
  Villager.all.filter(who => village.rota.is_in_place(who)).map(who => Card {
    who,
    caption: as_label(who.talent),
    headline: people.full_name(who),
    detail: people.ever_after(who),
    tone: :golden,
  })
}
