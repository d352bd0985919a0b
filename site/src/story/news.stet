// What has changed between one rota and the next, and how to tell it.
import ../rules/cast { Duty, Villager }
import ../rules/chase { Chase }
import ../rules/rota { Rota }
import ./card { Card }
import ./duties { as_label, when_neglected }
import ./words { names }

// `passed_over` are those at home who are more willing than the new holder, but have no time.
pub data Handover { key duty: Duty, from: Villager?, to: Villager?, passed_over: List<Villager> }

pub fn handovers(before: Rota, after: Rota) -> List<Handover> {
  Duty.all.filter(duty => before.holder(duty) != after.holder(duty)).map(duty => Handover {
    duty,
    from: before.holder(duty),
    to: after.holder(duty),
    passed_over: passed_over(after, duty),
  })
}

// The rota that a day starts from. Day 0 is setting out, so it starts with everyone at home.
fn eve_of(chase: Chase, day: Int) -> read Rota {
  if day == 0 { chase.before.rota } else { chase.days[day - 1].rota }
}

pub fn handovers_on(chase: Chase, day: Int) -> List<Handover> {
  handovers(eve_of(chase, day), chase.days[day].rota)
}

pub fn talents_found_on(chase: Chase, day: Int) -> List<Villager> {
  eve = eve_of(chase, day)
  Villager.all.filter(who => chase.days[day].rota.awakened.has(who) and not eve.awakened.has(who))
}

// For each stand-in, one of the duties that they've taken on.
pub fn new_duties(before: Rota, after: Rota) -> Map<Villager, Duty> {
  Map.of_pairs(handovers(before, after).filter_map(handover => (try handover.to, handover.duty)))
}

// Those who have found their talent are left out, since everyone knows that they're busy.
fn passed_over(rota: Rota, duty: Duty) -> List<Villager> {
  to_beat = if rota.holder(duty) is some(holder) {
    rota.feeling(holder, duty).willingness
  } else {
    0
  }

  Villager.all.filter(
    who => not rota.away.has(who)
      and not rota.awakened.has(who)
      and rota.feeling(who, duty).willingness > to_beat
  )
}

pub fn Handover.caption(self) -> Text {
  if @from is some(who) { "{as_label(@duty)}, left by {who.called}" } else { as_label(@duty) }
}

// Tells of it once it has happened.
pub fn Handover.card(self) -> Card {
  caption = @caption()
  who = @to else return Card {
    who: none,
    caption,
    headline: "Neglected",
    detail: when_neglected(@duty),
    tone: :alarming,
  }

  Card { who, caption, headline: "{who.called} steps in" }
}

// Explains a choice that might surprise the player.
pub fn Handover.reason(self) -> Text? {
  if @passed_over.is_empty() {
    return if @to is none { "Nobody at home is free and able to do it." } else { none }
  }

  has = if @passed_over.size == 1 { "has" } else { "have" }
  would = if @to is none { "could do it" } else { "would like it more" }
  "{names(@passed_over)} {would}, but {has} no time."
}
