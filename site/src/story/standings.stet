// How each villager's life stands: in a phrase, and as briefly as will fit under their face.
import ../rules/cast { Villager }
import ../rules/rota { Rota }
import ./duties { emblem, in_a_sentence }
import ./words { listed }

pub fn standing(now: Rota, who: Villager) -> Text {
  if now.away.has(who) { return "away after the gold" }
  if now.is_in_place(who) { return "{in_a_sentence(who.talent)}, and born to it" }
  if now.awakened.has(who) { return "pining to be {in_a_sentence(who.talent)} again" }
  held = now.duties_of(who)
  if held.is_empty() { "at a loose end" } else { listed(held.map(in_a_sentence)) }
}

pub fn badges(now: Rota, who: Villager) -> Text {
  held = now.duties_of(who)
  if now.away.has(who) { return "away" }
  if not held.is_empty() { return held.map(emblem).join(" ") }
  if now.awakened.has(who) { "pining" } else { "idle" }
}
