// The diary of a chase, which is read off from how the rota changes each day.
import ../rules/cast { Duty, Villager }
import ../rules/chase { Chase }
import ../rules/homecoming { is_dug_in }
import ../rules/rota { Rota, days_to_find_talent }
import ../rules/village { Village }
import ./duties { as_label, in_a_sentence }
import ./news { Handover, handovers }
import ./people

pub type Tone = ordinary | golden | alarming

// One card in the notebook. `who` is the villager that it's about, if there is one.
pub data Entry {
  who: Villager?,
  caption: Text,
  headline: Text,
  detail: Text? = none,
  tone: Tone = :ordinary,
}

// Day 0 is the morning on which the seekers leave.
pub fn entries(chase: Chase, day: Int) -> List<Entry> {
  today = chase.days[day].rota
  if day == 0 {
    return handovers(chase.before.rota, today).map(handover_entry)
  }

  yesterday = chase.days[day - 1].rota
  talents_found(yesterday, today).map(talent_entry)
    + handovers(yesterday, today).map(handover_entry)
    + Duty.all.filter_map(duty => stand_in_entry(chase.before.rota, today, duty))
}

// There's over a second for the day's heading, for each talent and for its end, even if the
// notebook is too small to show any two of them together.
pub fn time_to_read(chase: Chase, day: Int) -> Duration {
  cards = entries(chase, day)
  talents = cards.count(card => card.tone == :golden)
  3s + 1s * max(min(cards.size, 4), talents) + if day == 0 { 1s } else { 0s }
}

pub fn talents_found(before: Rota, after: Rota) -> List<Villager> {
  Villager.all.filter(who => after.awakened.has(who) and not before.awakened.has(who))
}

fn talent_entry(who: Villager) -> Entry {
  Entry {
    who,
    caption: as_label(who.talent),
    headline: "{who.called} finds a talent!",
    detail: people.on_finding_talent(who),
    tone: :golden,
  }
}

pub fn handover_entry(handover: Handover) -> Entry {
  caption = handover.caption()
  who = handover.to else return Entry {
    who: none,
    caption,
    headline: "Neglected",
    detail: duties.when_neglected(handover.duty),
    tone: :alarming,
  }

  Entry { who, caption, headline: "{who.called} steps in" }
}

// Tells when a stand-in turns out to have no talent for a duty, and when one digs in all the same.
fn stand_in_entry(before: Rota, today: Rota, duty: Duty) -> Entry? {
  post = try today.posts.get(duty)
  who = post.holder
  if before.holder(duty) == who or who.talent == duty { return none }

  if post.days == days_to_find_talent {
    headline = "{who.called} is no born {in_a_sentence(duty)}"
    return Entry {
      who,
      caption: as_label(duty),
      headline,
      detail: duties.when_done_without_talent(duty),
    }
  }

  if post.days != homecoming.days_to_dig_in or not is_dug_in(today, duty) { return none }
  detail = "It won't be handed over now, unless {who.called} finds a talent for something else."
  Entry { who, caption: as_label(duty), headline: "{who.called} digs in", detail }
}

const quiet_days = [
  "The gold is always one field further on.",
  "It rains a little, in a friendly sort of way.",
  "Somebody's hen has got into somebody else's kitchen.",
]

// Something to say of a day on which nothing changes. Each seeker gets a turn.
pub fn small_news(chase: Chase, day: Int) -> Str {
  if day == 0 { return "No duty is left behind." }
  quiet_days_so_far =
    List.filled_by(day - 1, n => entries(chase, n + 1)).count(told => told.is_empty())
  if chase.seekers.get(quiet_days_so_far) is some(who) { return people.on_the_road(who) }
  quiet_days[quiet_days_so_far % quiet_days.size]
}

pub fn day_title(day: Int) -> Text {
  if day == 0 { "Setting out" } else { "Day {day}" }
}

// The first morning, as the leprechaun foresees it. Talents can't be foreseen.
pub fn forecast(village: Village, seekers: [Villager]) -> List<Entry> {
  morning = village.after_setting_out(seekers).rota
  handovers(village.rota, morning).map(handover => Entry {
    who: handover.to,
    caption: handover.caption(),
    headline: if handover.to is some(who) {
      "{who.called} ({morning.feeling(who, handover.duty).words})"
    } else {
      "Neglected"
    },
    detail: handover.reason(),
    tone: if handover.to is none { :alarming } else { :ordinary },
  })
}
