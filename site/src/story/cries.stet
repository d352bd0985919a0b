// The few words that appear over people's heads on the map.
import ../rules/cast { Duty, Villager }
import ../rules/chase { Chase }
import ./news { handovers_on, talents_found_on }
import ./reunions { Stance, exchanges }

// At a homecoming, the speaker may be standing far from the duty that they're talking about.
pub data Cry { who: Villager, words: Text, about: Duty? = none }

pub fn on_day(chase: Chase, day: Int) -> List<Cry> {
  leaders = if day == 0 { chase.seekers[..min(chase.seekers.size, 1)] } else { [] }
  stand_ins = handovers_on(chase, day).filter_map(handover => handover.to)
  one_each(
    leaders.map(who => Cry { who, words: "Gold!" })
      + talents_found_on(chase, day).map(who => Cry { who, words: "I'm good at this!" })
      + stand_ins.map(who => Cry { who, words: "I'll do it." })
  )
}

pub fn at_homecoming(chase: Chase) -> List<Cry> {
  one_each(exchanges(chase).flat_map(exchange => exchange.remarks.map(remark => Cry {
    who: remark.who,
    words: in_short(remark.stance),
    about: exchange.duty,
  })))
}

table in_short(stance: Stance) -> Str {
  :wants_it_back => "That's my job!"
  :lets_it_go    => "I don't miss it."
  :holds_on      => "It's mine now!"
  :gives_way     => "I was only helping."
}

fn one_each(cries: [Cry]) -> List<Cry> {
  Villager.all.filter_map(who => cries.first_where(cry => cry.who == who))
}
