// A hint for a player who is stuck: what someone's talent is, and what to do about it.
import ../rules/cast { Villager }
import ../rules/hints { Hint, hint_for }
import ../rules/lures { Lure }
import ../rules/telling { Telling }
import ../rules/terms { Terms }
import ../rules/village { Village }
import ./duties { in_a_sentence }
import ./words { listed, names }

// `lure` is the rainbow that the words name, if they name one.
pub data Reading { words: Text, lure: Lure? }

pub fn read(telling: Telling, who: Villager) -> Reading {
  (village, terms) = (telling.village(), telling.terms_left())
  hint = hint_for(village, terms, who)
  var words = in_words(hint, village, terms, who)
  if warning(hint, telling) is some(caution) { words.add(" {caution}") }
  Reading { words, lure: hint.named_lure() }
}

// The leaves can't tell whether a tale will be lost, or is past winning already.
fn warning(hint: Hint, telling: Telling) -> Str? {
  if not telling.terms_left().can_lose_tale() { return none }
  match hint {
    :holds_duty | :safe_lure(_) | :lure(_) | :first_step(_) =>
      "The leaves look only one rainbow ahead, and following them may cost the tale."
    :promise_forbids | :lacks_time | :blocked(_) => if telling.can_undo() {
      "The tale may be past winning, so you might try Undo."
    } else {
      none
    }
  }
}

fn in_words(hint: Hint, village: Village, terms: Terms, who: Villager) -> Text {
  "{who.called} is a born {in_a_sentence(who.talent)}. {advice(hint, village, terms, who)}"
}

fn advice(hint: Hint, village: Village, terms: Terms, who: Villager) -> Text {
  (hours, spare) = (who.talent.hours, who.hours - village.rota.busy_hours(who))
  match hint {
    :holds_duty => {
      limit = if terms.days is none { "" } else { ", for a spell that fits the days left" }
      "It only needs two days to show, so park any rainbow out of {who.called}'s sight{limit}."
    }
    :safe_lure(lure) => "It only needs two days to show, with {who.called} at home. One way that keeps your promise is to {directions(lure)}."
    :promise_forbids =>
      no_rainbow_yet(who, terms, "It only needs two days to show, with {who.called} at home")
    :lure(lure) => "One rainbow would do it: {directions(lure)}."
    :first_step(lure) =>
      "That takes {hours} hours, with {spare} to spare. As a first step, {directions(lure)}."
    :lacks_time => {
      burdens = listed(village.rota.duties_of(who).map(in_a_sentence))
      no_rainbow_yet(
        who,
        terms,
        "It takes {hours} hours, and being {burdens} leaves {spare} to spare",
      )
    }
    :blocked(people) => no_rainbow_yet(who, terms, "The way is blocked by {names(people)}")
  }
}

fn directions(lure: Lure) -> Text {
  "lure just {names(lure.seekers)}, for {lure.spell.title.lower_ascii()}"
}

fn no_rainbow_yet(who: Villager, terms: Terms, reason: Str) -> Text {
  limit = if terms.can_lose_tale() { ", within the tale's terms" } else { "" }
  "The leaves see no single rainbow that would do it yet{limit}. {reason}. Lure nobody for {who.called}'s sake just now."
}
