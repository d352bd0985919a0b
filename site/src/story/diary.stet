// The diary of a chase, which is read off from how the rota changes each day.
import ../rules/cast { Duty, Villager }
import ../rules/chase { Chase }
import ../rules/homecoming { is_dug_in }
import ../rules/rota { Rota, days_to_find_talent }
import ./card { Card }
import ./duties { as_label, in_a_sentence }
import ./news { handovers_on, talents_found_on }
import ./people

// Day 0 is the morning on which the seekers leave.
pub fn cards_on(chase: Chase, day: Int) -> List<Card> {
  talents_found_on(chase, day).map(talent_card)
    + handovers_on(chase, day).map(handover => handover.card())
    + Duty.all.filter_map(duty => stand_in_card(chase.before.rota, chase.days[day].rota, duty))
}

fn talent_card(who: Villager) -> Card {
  Card {
    who,
    caption: as_label(who.talent),
    headline: "{who.called} finds a talent!",
    detail: people.on_finding_talent(who),
    tone: :golden,
  }
}

// Tells when a stand-in turns out to have no talent for a duty, and when one digs in all the same.
fn stand_in_card(before: Rota, today: Rota, duty: Duty) -> Card? {
  post = try today.posts.get(duty)
  who = post.holder
  if before.holder(duty) == who or who.talent == duty { return none }

  if post.days == days_to_find_talent {
    headline = "{who.called} is no born {in_a_sentence(duty)}"
    return Card {
      who,
      caption: as_label(duty),
      headline,
      detail: duties.when_done_without_talent(duty),
    }
  }

  if post.days != homecoming.days_to_dig_in or not is_dug_in(today, duty) { return none }
  detail = "It won't be handed over now, unless {who.called} finds a talent for something else."
  Card { who, caption: as_label(duty), headline: "{who.called} digs in", detail }
}

const quiet_days = [
  "The gold is always one field further on.",
  "It rains a little, in a friendly sort of way.",
  "Somebody's hen has got into somebody else's kitchen.",
]

// Something to say of a day on which nothing changes. Each seeker gets a turn.
pub fn small_news(chase: Chase, day: Int) -> Str {
  if day == 0 { return "No duty is left behind." }
  quiet_days_so_far =
    List.filled_by(day - 1, n => cards_on(chase, n + 1)).count(told => told.is_empty())
  if chase.seekers.get(quiet_days_so_far) is some(who) { return people.on_the_road(who) }
  quiet_days[quiet_days_so_far % quiet_days.size]
}

pub fn day_title(day: Int) -> Text {
  if day == 0 { "Setting out" } else { "Day {day}" }
}
