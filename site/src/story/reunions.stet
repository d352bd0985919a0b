// A reunion, told as a few words between the seeker and the stand-in.
import ../rules/cast { Duty, Villager }
import ../rules/chase { Chase }
import ../rules/homecoming { Reunion, wants_back }
import ./card { Card }
import ./duties { token }
import ./news { handovers }
import ./voices

pub type Stance = wants_it_back | lets_it_go | holds_on | gives_way

pub data Remark { who: Villager, stance: Stance, words: Text }

pub data Exchange {
  key duty: Duty,
  headline: Text,
  remarks: List<Remark>,
  upshot: Text,
  is_quarrel: Bool,
}

pub fn exchanges(chase: Chase) -> List<Exchange> {
  chase.reunions.map(reunion => {
    is_wanted = wants_back(chase.after.rota, reunion.seeker, reunion.duty)
    Exchange {
      duty: reunion.duty,
      headline: headline(reunion, is_wanted),
      remarks: remarks(reunion, is_wanted),
      upshot: upshot(reunion, chase.after.rota.holder(reunion.duty)),
      is_quarrel: reunion.outcome == :refused,
    }
  })
}

fn headline(reunion: Reunion, is_wanted: Bool) -> Text {
  wish = "{reunion.seeker.called} {if is_wanted { "wants it back" } else { "doesn't miss it" }}"
  stand_in = (reunion.stand_in else return wish).called
  match reunion.outcome {
    :refused => "{wish}, but {stand_in} won't hand it over"
    :handed_back => "{wish}, and {stand_in} gives way"
    :passed_on => "{wish}, and {stand_in} wouldn't part with it"
    :unclaimed | :neglected => "{wish}, and {stand_in} won't fight for it"
  }
}

fn remarks(reunion: Reunion, is_wanted: Bool) -> List<Remark> {
  first = remark(reunion.seeker, if is_wanted { :wants_it_back } else { :lets_it_go }, reunion.duty)
  stand_in = reunion.stand_in else return [first]
  is_kept = reunion.outcome is :refused | :passed_on
  [first, remark(stand_in, if is_kept { :holds_on } else { :gives_way }, reunion.duty)]
}

fn remark(who: Villager, stance: Stance, duty: Duty) -> Remark {
  words = match stance {
    :wants_it_back => voices.wanting_back(who, token(duty))
    :lets_it_go => voices.letting_go(who, token(duty))
    :holds_on => voices.holding_on(who, token(duty))
    :gives_way => voices.giving_way(who, token(duty))
  }

  Remark { who, stance, words }
}

fn upshot(reunion: Reunion, holder: Villager?) -> Text {
  name = (holder else return "Nobody is free to take it, so it's neglected.").called
  match reunion.outcome {
    :handed_back => "{name} has it again."
    :refused | :passed_on => "{name} keeps it."
    :unclaimed | :neglected => "It's offered round, and falls to {name}."
  }
}

// Gaps that opened during the chase can be filled too, now that everyone is home.
pub fn other_handovers(chase: Chase) -> List<Card> {
  handovers(chase.days[chase.last_day()].rota, chase.after.rota)
    .filter(handover => not chase.reunions.any(reunion => reunion.duty == handover.duty))
    .map(handover => handover.card())
}
