// The words for a promise, and for breaking one.
import ../rules/terms { Breach, Lapse, Promise, When }
import ./duties { premises }
import ./words { listed }

pub fn as_made(promise: Promise) -> Text {
  match promise {
    :never_neglected([duty]) => "the {premises(duty)} is never neglected"
    :never_neglected(duties) => "neither {duties.map(premises).join(" nor ")} is ever neglected"
    :never_sets_out(who) => "{who.called} never sets out"
  }
}

fn culprits(lapse: Lapse) -> Text {
  match lapse {
    :neglected(duties) => listed(duties.map(duty => "the {premises(duty)}"))
    :set_out(who) => who.called
  }
}

fn what_happened(lapse: Lapse) -> Text {
  match lapse {
    :neglected(duties) =>
      "{culprits(lapse)} {if duties.size == 1 { "was" } else { "were" }} neglected"
    :set_out(_) => "{culprits(lapse)} went off after the gold"
  }
}

pub fn warning(lapse: Lapse) -> Text {
  deed = if lapse is :neglected(_) { "be neglected" } else { "set out" }
  "This would break your promise: {culprits(lapse)} would {deed}."
}

pub fn in_the_diary(lapse: Lapse) -> Text { "Your promise is broken: {what_happened(lapse)}." }

fn in_a_sentence(when: When) -> Text {
  match when {
    :day(0) => "at setting out"
    :day(day) => "on day {day}"
    :after_homecoming => "after the homecoming"
  }
}

pub fn why_lost(breach: Breach, chase_number: Int) -> Text {
  "You broke your promise in chase {chase_number}: {what_happened(breach.lapse)} {in_a_sentence(breach.when)}."
}

expect why_lost(Breach { when: :after_homecoming, lapse: :neglected([:baker, :publican]) }, 2)
  == "You broke your promise in chase 2: the bakery and the pub were neglected after the homecoming."
