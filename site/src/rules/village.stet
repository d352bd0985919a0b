// A village is a rota in which every vacancy has been offered round. The page only ever shows
// these.
import ./cast { Beginning, Duty, Villager }
import ./rota { Rota, is_fairly_filled, is_offered_in_order, only_gains_posts }

pub type Village { pub readonly rota: Rota }
  // A duty is neglected only if nobody at home is capable of it and has the time.
  claim every duty: Duty {
    @rota.posts.has(duty) or every who: Villager { not @rota.could_take(who, duty) }
  }

pub fn Village.new(beginning: Beginning = :usual) -> Village { Village { rota: Rota(beginning) } }

// The village is that rota with its vacancies offered in order, and with nothing else changed.
pub spec fn is_refilled(rota: Rota, village: Village) -> Bool {
  only_gains_posts(rota, village.rota) and is_offered_in_order(rota, village.rota)
}

// Fills whatever vacancies the rota has.
pub fn Village.from_rota(take rota: Rota) -> Village {
  claim is_refilled(rota, result)
  claim every duty: Duty { rota.posts.has(duty) or is_fairly_filled(result.rota, duty) }

  var filled = rota
  filled.fill_vacancies()
  Village { rota: filled }
}

pub fn Village.after_setting_out(self, seekers: [Villager]) -> Village {
  claim every who: Villager {
    result.rota.away.has(who) == (@rota.away.has(who) or seekers.has(who))
  }

  claim is_refilled(@rota.without(seekers), result)
  claim changes_hands_fairly(self, result)

  // Those who stay at home keep their duties.
  claim every duty, post in @rota.posts {
    seekers.has(post.holder) or result.rota.holder(duty) == post.holder
  }

  Village.from_rota(@rota.without(seekers))
}

pub fn Village.after_a_day(self) -> Village {
  claim identical(result.rota.away, @rota.away)
  claim is_refilled(@rota.after_work(), result)
  claim changes_hands_fairly(self, result)

  // Nobody loses a duty during the day, unless they've found their talent in another.
  claim every duty, post in @rota.posts {
    result.rota.holder(duty) == post.holder
      or (result.rota.awakened.has(post.holder) and duty != post.holder.talent)
  }

  // A second day at the right duty reveals a talent, and nothing else does. None is forgotten.
  claim every who: Villager {
    result.rota.awakened.has(who) == (@rota.awakened.has(who) or has_practised(@rota, who))
  }

  // Whoever keeps a duty has had it for one day more.
  claim every duty, post in @rota.posts {
    (result.rota.posts.get(duty) is some(kept)
        and kept.holder == post.holder
        and kept.days == post.days + 1)
      or (result.rota.awakened.has(post.holder) and duty != post.holder.talent)
  }

  next = @rota.after_work()
  prove every duty, post in @rota.posts {
    next.holder(duty) == post.holder
      or (next.awakened.has(post.holder) and duty != post.holder.talent)
  }

  Village.from_rota(next)
}

pub spec fn has_practised(rota: Rota, who: Villager) -> Bool {
  rota.posts.get(who.talent) is some(post) and post.holder == who and post.days >= 1
}

// No duty has gone to someone new while a more willing, capable person was left with time for it.
pub spec fn changes_hands_fairly(before: Village, after: Village) -> Bool {
  every duty: Duty {
    after.rota.holder(duty) == before.rota.holder(duty) or is_fairly_filled(after.rota, duty)
  }
}

pub fn Village.count_in_place(self) -> Int { Villager.all.count(who => @rota.is_in_place(who)) }

pub fn Village.is_unstuck(self) -> Bool {
  // The game is won just when each duty is held by someone who has found that they're born to it.
  claim result == every duty: Duty {
    @rota.holder(duty) is some(who) and who.talent == duty and @rota.awakened.has(who)
  }

  Villager.all.all(who => @rota.is_in_place(who))
}
