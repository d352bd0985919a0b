// One rainbow, from the moment that it shines until the seekers are home again.
import json { Json }
import ./cast { Duty, Villager }
import ./homecoming { Reunion, seekers_are_unchanged, welcome_home }
import ./land { sees_rainbow }
import ./sight { Spot }
import ./village { Village, changes_hands_fairly, has_practised }

// A rainbow lasts for one spell of weather.
pub table Spell | title: Str | days: Int {
  shower        | "A shower" | 2
  soak          | "A soak"   | 4
  deluge        | "A deluge" | 6
}

pub Spell is Json

// The spell that two more days make of this one.
pub fn Spell.longer(self) -> Spell? {
  claim match self {
    :shower => result == :soak
    :soak => result == :deluge
    :deluge => result is none
  }

  Spell.all.first_where(spell => spell.days == @days + 2)
}

// All that the leprechaun decides: where the rainbow ends, and how long it lasts.
pub data Plan { end: Spot, spell: Spell }
pub Plan is Json

// `days[0]` is the village just after the seekers have left, and `days[n]` is the nth evening.
pub data Chase {
  before: Village,
  seekers: List<Villager>,
  days: List<Village>,
  reunions: List<Reunion>,
  after: Village,
}

pub fn Chase.last_day(self) -> Int { @days.size - 1 }

pub fn who_can_see(village: Village, end: Spot) -> List<Villager> {
  claim every who: Villager { result.has(who) == sees_rainbow(village.rota, who, end) }

  Villager.all.filter(who => sees_rainbow(village.rota, who, end))
}

// The seekers set out, and then each day follows from the one before, for as long as the spell
// lasts.
pub spec fn are_days_of(
  before: Village,
  seekers: [Villager],
  length: Int,
  days: [Village],
) -> Bool {
  days.size == length + 1
    and length >= 0
    and identical(days[0], before.after_setting_out(seekers))
    and every n in 1..days.size { identical(days[n], days[n - 1].after_a_day()) }
}

// The homecoming is held on the last of those days.
pub spec fn is_chase_of(before: Village, plan: Plan, chase: Chase) -> Bool {
  identical(chase.before, before)
    and chase.seekers == who_can_see(before, plan.end)
    and are_days_of(before, chase.seekers, plan.spell.days, chase.days)
    and chase.reunions == homecoming.reunions(before.rota, chase.days[plan.spell.days].rota)
    and seekers_are_unchanged(before.rota, chase.days[plan.spell.days].rota)
    and identical(chase.after, welcome_home(before.rota, chase.days[plan.spell.days].rota))
}

pub fn Chase.new(before: Village, plan: Plan) -> Chase {
  require before.rota.away.is_empty()
  claim is_chase_of(before, plan, result)

  // Those who can see the rainbow are away for the whole chase, and nobody else ever is.
  claim every day in result.days {
    every who: Villager {
      day.rota.away.has(who) == sees_rainbow(before.rota, who, plan.end)
    }
  }

  claim changes_hands_fairly(before, result.days[0])
  claim every n in 1..result.days.size { changes_hands_fairly(result.days[n - 1], result.days[n]) }

  claim every reunion in result.reunions { reunion.is_honored_in(result.after.rota) }

  // Nobody is lost on the road, and no talent is forgotten.
  claim result.after.rota.away.is_empty()
  claim every who in before.rota.awakened { result.after.rota.awakened.has(who) }

  // Someone who stays at home loses none of their duties, unless they find their talent in another.
  claim keeps_duties(before, result.seekers, result.after)

  // If they hold the duty that they're born to, they end up in their right place, or stay in it.
  claim every who: Villager {
    if before.rota.holder(who.talent) == who and not result.seekers.has(who) {
      result.after.rota.is_in_place(who)
    }
  }

  // Where the rainbow is parked matters only through who sees it.
  claim identical(result, luring(before, who_can_see(before, plan.end), plan.spell))

  luring(before, who_can_see(before, plan.end), plan.spell)
}

// The chase, for when it's known who would go but not where they'd look.
pub fn luring(before: Village, seekers: [Villager], spell: Spell) -> Chase {
  require before.rota.away.is_empty()
  claim result.after.rota.away.is_empty()
  claim are_days_of(before, seekers, spell.days, result.days)
    and seekers_are_unchanged(before.rota, result.days[spell.days].rota)
    and identical(result.after, welcome_home(before.rota, result.days[spell.days].rota))

  days = days_away(before, seekers, spell.days)
  last_day = days[days.size - 1].rota
  Chase {
    before,
    seekers,
    reunions: homecoming.reunions(before.rota, last_day),
    after: welcome_home(before.rota, last_day),
    days,
  }
}

fn days_away(before: Village, gone: [Villager], length: Size) -> List<Village> {
  proved require before.rota.away.is_empty()
  claim are_days_of(before, gone, length, result)
  claim every day in result { is_day_of(before, gone, day) }
  claim talents_show(before, gone, length, result[length])
  claim changes_hands_fairly(before, result[0])
  claim every n in 1..result.size { changes_hands_fairly(result[n - 1], result[n]) }

  var days: List<Village> = [before.after_setting_out(gone)]
  for today in 0..length {
    invariant are_days_of(before, gone, today, days) and changes_hands_fairly(before, days[0])
    invariant every day in days { is_day_of(before, gone, day) }
    invariant talents_show(before, gone, today, days[today])
    invariant every n in 1..days.size { changes_hands_fairly(days[n - 1], days[n]) }

    tomorrow = days[today].after_a_day()
    prove is_day_of(before, gone, days[today])
    prove keeps_duties(before, gone, tomorrow)
    prove is_day_of(before, gone, tomorrow)
    prove talents_show(before, gone, today + 1, tomorrow)
    days.push(tomorrow)
  }

  days
}

spec fn is_day_of(before: Village, gone: [Villager], day: Village) -> Bool {
  seekers_are_unchanged(before.rota, day.rota)
    and keeps_duties(before, gone, day)
    and (every who: Villager { day.rota.away.has(who) == gone.has(who) })
    and every who in before.rota.awakened { day.rota.awakened.has(who) }
}

spec fn keeps_duties(before: Village, gone: [Villager], later: Village) -> Bool {
  every duty: Duty {
    if before.rota.holder(duty) is some(who) and not gone.has(who) {
      later.rota.holder(duty) == who or (later.rota.awakened.has(who) and duty != who.talent)
    }
  }
}

// Those who began at their talent and stayed at home have found it, or have had a day at it.
spec fn talents_show(before: Village, gone: [Villager], days_past: Int, day: Village) -> Bool {
  every who: Villager {
    if before.rota.holder(who.talent) == who and not gone.has(who) {
      days_past == 0
        or day.rota.awakened.has(who)
        or (days_past == 1 and has_practised(day.rota, who))
    }
  }
}
