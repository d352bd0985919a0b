// The rota says who holds each duty, and keeps the rule by which a vacancy is filled.
import ./cast { Beginning, Duty, Feeling, Villager, first_feeling, first_holder, is_capable }

part proofs/rota

// This many days at a duty shows someone that it's their talent.
pub const days_to_find_talent = 2

// `days` counts the days that the holder has had the duty while a rainbow shone.
pub data Post { holder: Villager, days: Int = 0 }

// A duty has one post or none, so it has one holder or is neglected.
pub type Rota {
  pub readonly posts: Map<Duty, Post>,
  pub readonly away: Set<Villager> = Set(),
  pub readonly awakened: Set<Villager> = Set(),  // These have found their talent.
}
  // Nobody performs a duty while away, or one that they can't do.
  claim every duty, post in @posts { not @away.has(post.holder) and is_capable(post.holder, duty) }
  // Someone who has found their talent holds no other duty.
  claim every duty, post in @posts {
    if @awakened.has(post.holder) { duty == post.holder.talent }
  }
  claim every _, post in @posts { post.days >= 0 }
  // Nobody has more to do than fits in their day.
  claim every who: Villager { hours_among(@posts.entry_list(), who) <= who.hours }

pub fn hours_among(posts: [MapEntry<Duty, Post>], who: Villager) -> Int {
  posts.sum(entry => if entry.value.holder == who { entry.key.hours } else { 0 })
}

pub fn Rota.new(beginning: Beginning = :usual) -> Rota {
  claim result.away.is_empty() and result.awakened.is_empty()

  Rota { posts: Map.of(Duty.all, duty => (duty, Post { holder: first_holder(beginning, duty) })) }
}

pub fn Rota.holder(self, duty: Duty) -> Villager? { @posts.get(duty)?.holder }

pub fn Rota.duties_of(self, who: Villager) -> List<Duty> {
  Duty.all.filter(duty => @holder(duty) == who)
}

pub fn Rota.busy_hours(self, who: Villager) -> Int { hours_among(@posts.entry_list(), who) }

pub fn Rota.feeling(self, who: Villager, duty: Duty) -> Feeling {
  if @awakened.has(who) and duty == who.talent { :devoted } else { first_feeling(who, duty) }
}

// Someone who has found their talent practises it all day, and has time for nothing else.
pub fn Rota.has_time(self, who: Villager, duty: Duty) -> Bool {
  if @awakened.has(who) and duty != who.talent { return false }
  @busy_hours(who) + duty.hours <= who.hours
}

pub fn Rota.could_take(self, who: Villager, duty: Duty) -> Bool {
  not @away.has(who) and is_capable(who, duty) and @has_time(who, duty)
}

// Whether `who` has a better right to the duty than `other`. If they're equally willing, the elder
// has.
pub fn Rota.outranks(self, who: Villager, other: Villager, duty: Duty) -> Bool {
  spec lead = @feeling(who, duty).willingness - @feeling(other, duty).willingness
  claim result == (lead > 0 or (lead == 0 and who.age > other.age))

  (@feeling(who, duty).willingness, who.age) > (@feeling(other, duty).willingness, other.age)
}

// Returns the most willing capable person who is at home and has time for the duty.
pub fn Rota.successor(self, duty: Duty) -> Villager? {
  claim (result is none) == (every who: Villager { not @could_take(who, duty) })
  claim if result is some(chosen) {
    @could_take(chosen, duty) and every who: Villager {
      if @could_take(who, duty) { not @outranks(who, chosen, duty) }
    }
  }

  Villager.all
    .filter(who => @could_take(who, duty))
    .max_by(who => (@feeling(who, duty).willingness, who.age))
}

pub fn Rota.appoint(edit self, who: Villager, duty: Duty) {
  proved require @could_take(who, duty)
  claim only_changes_post(old self, self, duty)
  claim @posts.get(duty) == Post { holder: who, days: 0 }
  claim every other: Villager {
    @busy_hours(other) <= (old self).busy_hours(other) + if other == who { duty.hours } else { 0 }
  }

  @posts[duty] = Post { holder: who }
}

pub fn Rota.vacate(edit self, duty: Duty) {
  claim only_changes_post(old self, self, duty) and @holder(duty) is none
  claim every who: Villager { @busy_hours(who) <= (old self).busy_hours(who) }

  @posts.swap_remove(duty)
}

spec fn only_changes_post(before: Rota, after: Rota, duty: Duty) -> Bool {
  identical(after.away, before.away)
    and identical(after.awakened, before.awakened)
    and every other: Duty {
      other == duty or after.posts.get(other) == before.posts.get(other)
    }
}

pub fn Rota.call_home(edit self) {
  claim @away.is_empty() and identical(@posts, old @posts) and identical(@awakened, old @awakened)
  claim every who in old @away { @busy_hours(who) == 0 }

  @away.clear()
}

// The seekers drop whatever they were doing.
pub fn Rota.send_away(edit self, seekers: [Villager]) {
  claim every who: Villager { @away.has(who) == ((old @away).has(who) or seekers.has(who)) }
  claim identical(@awakened, old @awakened)
  claim every who: Villager {
    seekers.has(who) or @busy_hours(who) == (old self).busy_hours(who)
  }

  claim every duty: Duty {
    @posts.get(duty)
      == if (old @posts).get(duty) is some(post) and not seekers.has(post.holder) {
        some(post)
      } else {
        none
      }
  }

  @posts.retain((_, post) => not seekers.has(post.holder))
  @away.extend(seekers)
}

pub fn Rota.without(self, seekers: [Villager]) -> Rota {
  var rota = copy self
  rota.send_away(seekers)
  rota
}

pub fn Rota.is_in_place(self, who: Villager) -> Bool {
  @awakened.has(who) and @holder(who.talent) == who
}

// Everyone at home does a day's work. Those who find their talent by it give up their other duties.
pub fn Rota.work_a_day(edit self) {
  claim identical(@away, old @away)
  claim every who: Villager {
    has_had_two_days =
      (old @posts).get(who.talent) is some(post) and post.holder == who and post.days + 1 >= 2
    @awakened.has(who) == ((old @awakened).has(who) or has_had_two_days)
  }

  claim every duty, post in @posts { (old @posts).get(duty)?.days == post.days - 1 }

  claim every duty: Duty {
    @holder(duty)
      == if (old self).holder(duty) is some(who)
          and (duty == who.talent or not @awakened.has(who)) {
            some(who)
          } else {
            none
          }
  }

  finders = Villager.all.filter(who => @is_about_to_awaken(who))
  @posts.retain((duty, post) => duty == post.holder.talent or not finders.has(post.holder))
  @awakened.extend(finders)
  for _, edit post in @posts { post.days += 1 }
}

pub fn Rota.after_work(self) -> Rota {
  var rota = copy self
  rota.work_a_day()
  rota
}

fn Rota.is_about_to_awaken(self, who: Villager) -> Bool {
  @posts.get(who.talent) is some(post)
    and post.holder == who
    and post.days >= days_to_find_talent - 1
}

// Offers each vacant duty in turn. One that nobody can take stays neglected.
pub fn Rota.fill_vacancies(edit self) {
  claim only_gains_posts(old self, self)
  claim is_offered_in_order(old self, self)
  claim every duty: Duty { (old @posts).has(duty) or is_fairly_filled(self, duty) }

  for at, offered in Duty.all {
    invariant only_gains_posts(old self, self)
    invariant every duty: Duty {
      (old @posts).has(duty)
        or if Int(duty) < at { is_fairly_filled(self, duty) } else { not @posts.has(duty) }
    }

    invariant every duty: Duty {
      (old @posts).has(duty) or Int(duty) >= at or went_to_most_willing(old self, self, duty)
    }

    if @posts.has(offered) { continue }
    spec so_far = self
    @fill(offered)
    proof one_more_offer(old self, so_far, self, offered)
  }
}

fn Rota.fill(edit self, duty: Duty) {
  proved require not @posts.has(duty)
  claim @holder(duty) == (old self).successor(duty)
  claim if @posts.get(duty) is some(post) { post.days == 0 }
  claim only_changes_post(old self, self, duty) and is_fairly_filled(self, duty)
  claim every who: Villager { @busy_hours(who) >= (old self).busy_hours(who) }

  if @successor(duty) is some(who) { @appoint(who, duty) }
}

pub spec fn only_gains_posts(before: Rota, after: Rota) -> Bool {
  identical(after.away, before.away)
    and identical(after.awakened, before.awakened)
    and (every duty, post in before.posts { after.posts.get(duty) == post })
    and every duty: Duty {
      if after.posts.get(duty) is some(post) { before.posts.has(duty) or post.days == 0 }
    }
}

// Nobody who could still take the duty has a better right to it than its holder. If it has no
// holder, then nobody could take it at all.
pub spec fn is_fairly_filled(rota: Rota, duty: Duty) -> Bool {
  every who: Villager {
    if rota.could_take(who, duty) {
      rota.holder(duty) is some(holder) and not rota.outranks(who, holder, duty)
    }
  }
}

// Vacancies are offered one at a time, in the order of the table. Each goes to the most willing of
// those who had time for it when its turn came.
pub spec fn is_offered_in_order(before: Rota, after: Rota) -> Bool {
  every duty: Duty {
    before.posts.has(duty) or went_to_most_willing(before, after, duty)
  }
}

spec fn went_to_most_willing(before: Rota, after: Rota, duty: Duty) -> Bool {
  match after.holder(duty) {
    none => every who: Villager { not was_free_for(before, after, who, duty) }
    some(holder) => was_free_for(before, after, holder, duty) and every who: Villager {
      if was_free_for(before, after, who, duty) { not before.outranks(who, holder, duty) }
    }
  }
}

spec fn was_free_for(before: Rota, after: Rota, who: Villager, duty: Duty) -> Bool {
  not before.away.has(who)
    and first_feeling(who, duty) != :unable
    and (duty == who.talent or not before.awakened.has(who))
    and hours_when_offered(before, after, who, duty) + duty.hours <= who.hours
}

// The duties that someone already had, and the vacancies further up the table that fell to them.
spec fn hours_when_offered(before: Rota, after: Rota, who: Villager, offered: Duty) -> Int {
  opaque
  Duty.all.sum(duty => if before.posts.has(duty) or Int(duty) < Int(offered) {
    hours_at(after, who, duty)
  } else {
    0
  })
}

spec fn hours_at(rota: Rota, who: Villager, duty: Duty) -> Int {
  if rota.holder(duty) == who { duty.hours } else { 0 }
}
