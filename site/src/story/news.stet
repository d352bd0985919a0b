// What has changed between one rota and the next, and how to tell it.
import ../rules/cast { Duty, Villager }
import ../rules/rota { Rota }
import ./duties { as_label }
import ./words { names }

// `passed_over` are those at home who are more willing than the new holder, but have no time.
pub data Handover { key duty: Duty, from: Villager?, to: Villager?, passed_over: List<Villager> }

pub fn handovers(before: Rota, after: Rota) -> List<Handover> {
  Duty.all.filter(duty => before.holder(duty) != after.holder(duty)).map(duty => Handover {
    duty,
    from: before.holder(duty),
    to: after.holder(duty),
    passed_over: passed_over(after, duty),
  })
}

// For each stand-in, one of the duties that they've taken on.
pub fn new_duties(before: Rota, after: Rota) -> Map<Villager, Duty> {
  Map.of_pairs(handovers(before, after).filter_map(handover => (try handover.to, handover.duty)))
}

// Those who have found their talent are left out, since everyone knows that they're busy.
fn passed_over(rota: Rota, duty: Duty) -> List<Villager> {
  to_beat = if rota.holder(duty) is some(holder) {
    rota.feeling(holder, duty).willingness
  } else {
    0
  }

  Villager.all.filter(
    who => not rota.away.has(who)
      and not rota.awakened.has(who)
      and rota.feeling(who, duty).willingness > to_beat
  )
}

pub fn Handover.caption(self) -> Text {
  if @from is some(who) { "{as_label(@duty)}, left by {who.called}" } else { as_label(@duty) }
}

// Explains a choice that might surprise the player.
pub fn Handover.reason(self) -> Text? {
  if @passed_over.is_empty() {
    return if @to is none { "Nobody at home is free and able to do it." } else { none }
  }

  has = if @passed_over.size == 1 { "has" } else { "have" }
  would = if @to is none { "could do it" } else { "would like it more" }
  "{names(@passed_over)} {would}, but {has} no time."
}
