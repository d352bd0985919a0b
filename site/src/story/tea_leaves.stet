// A hint for a player who is stuck: what someone's talent is, and what stands in its way.
import ../rules/cast { Villager }
import ../rules/rota { Rota }
import ./duties { in_a_sentence }
import ./words { listed, names }

pub fn reading(rota: Rota, who: Villager) -> Text {
  "{who.called} is a born {in_a_sentence(who.talent)}. {advice(rota, who)}"
}

fn advice(rota: Rota, who: Villager) -> Text {
  duty = who.talent
  if rota.holder(duty) == who {
    return "It only needs two days to show, so park any rainbow out of {who.called}'s sight."
  }

  if not rota.has_time(who, duty) {
    spare = who.hours - rota.busy_hours(who)
    burdens = listed(rota.duties_of(who).map(in_a_sentence))
    return "That takes {duty.hours} hours, with only {spare} to spare. First lure {who.called} away, so that someone else takes over as {burdens}."
  }

  "Lure away {names(in_the_way(rota, who))}, and keep the rainbow out of {who.called}'s sight."
}

// The duty's holder, and everyone who would be offered it first.
fn in_the_way(rota: Rota, who: Villager) -> List<Villager> {
  duty = who.talent
  Villager.all.filter(
    other => rota.holder(duty) == other
      or (rota.could_take(other, duty) and rota.outranks(other, who, duty))
  )
}
