// A hint for a player who is stuck: what someone's talent is, and what to do about it.
import ../rules/cast { Villager }
import ../rules/hints { hint_for }
import ../rules/lures { Lure }
import ../rules/village { Village }
import ./duties { in_a_sentence }
import ./words { listed, names }

pub fn reading(village: Village, who: Villager) -> Text {
  "{who.called} is a born {in_a_sentence(who.talent)}. {advice(village, who)}"
}

fn advice(village: Village, who: Villager) -> Text {
  (hours, spare) = (who.talent.hours, who.hours - village.rota.busy_hours(who))
  match hint_for(village, who) {
    :holds_duty =>
      "It only needs two days to show, so park any rainbow out of {who.called}'s sight."
    :lure(lure) => "One rainbow would do it: {directions(lure)}."
    :first_step(lure) =>
      "That takes {hours} hours, with {spare} to spare. As a first step, {directions(lure)}."
    :lacks_time => {
      burdens = listed(village.rota.duties_of(who).map(in_a_sentence))
      no_rainbow_yet(who, "It takes {hours} hours, and being {burdens} leaves {spare} to spare")
    }
    :blocked(people) => no_rainbow_yet(who, "The way is blocked by {names(people)}")
  }
}

fn directions(lure: Lure) -> Text {
  "lure just {names(lure.seekers)}, for {lure.spell.title.lower_ascii()}"
}

fn no_rainbow_yet(who: Villager, reason: Str) -> Text {
  "The leaves see no single rainbow that would do it yet. {reason}. Lure nobody for {who.called}'s sake just now."
}
