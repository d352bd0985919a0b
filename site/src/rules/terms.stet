// What a tale asks of the leprechaun along the way: a promise to keep, or only so many days.
import ./cast { Duty, Villager }
import ./chase { Chase, Spell }
import ./village { Village }

pub type Promise = never_neglected(List<Duty>) | never_sets_out(Villager)

pub data Terms { promise: Promise? = none, days: Int? = none }

// With no promise to break and no days to use up, a tale can't be lost.
pub fn Terms.can_lose_tale(self) -> Bool { @promise is not none or @days is not none }

// What's amiss in a village that breaks a promise.
pub type Lapse = neglected(List<Duty>) | set_out(Villager)

// Day 0 is the morning on which the seekers set out.
pub type When = day(Int) | after_homecoming

pub data Breach { when: When, lapse: Lapse }

pub spec fn Terms.hold_in(self, village: Village) -> Bool {
  match @promise {
    none => true
    some(:never_neglected(duties)) => every duty in duties { village.rota.holder(duty) is not none }
    some(:never_sets_out(who)) => not village.rota.away.has(who)
  }
}

// A promise is judged at setting out, on each day and after the homecoming.
pub spec fn Terms.hold_through(self, chase: Chase) -> Bool {
  (every day in chase.days { @hold_in(day) }) and @hold_in(chase.after)
}

pub fn Terms.lapse_in(self, village: Village) -> Lapse? {
  claim (result is none) == @hold_in(village)

  match try @promise {
    :never_neglected(duties) => {
      neglected = duties.filter(duty => not village.rota.posts.has(duty))
      if neglected.is_empty() { none } else { Lapse.neglected(neglected) }
    }
    :never_sets_out(who) => if village.rota.away.has(who) { Lapse.set_out(who) } else { none }
  }
}

pub fn Terms.first_breach(self, chase: Chase) -> Breach? {
  claim (result is none) == @hold_through(chase)
  claim if result is some(breach) {
    match breach.when {
      :day(day) => 0 <= day < chase.days.size
        and @lapse_in(chase.days[day]) == breach.lapse
        and every earlier in 0..day { @hold_in(chase.days[earlier]) }
      :after_homecoming => @lapse_in(chase.after) == breach.lapse
        and every day in chase.days { @hold_in(day) }
    }
  }

  for day, village in chase.days {
    if @lapse_in(village) is some(lapse) { return Breach { when: :day(day), lapse } }
  }

  Breach { when: :after_homecoming, lapse: try @lapse_in(chase.after) }
}

pub fn Terms.have_time_for(self, spell: Spell) -> Bool {
  claim result == not (@days is some(days) and spell.days > days)

  days = @days else return true
  spell.days <= days
}
