// When the seekers return, each duty that they left is settled between them and its stand-in.
import ./cast { Duty, Villager, first_feeling }
import ./rota { Post, Rota, hours_among, is_fairly_filled }
import ./village { Village, is_refilled }

// A keen stand-in who has had a duty for this many days won't give it up.
pub const days_to_dig_in = 3

pub type Outcome =
  | handed_back  // The seeker wants it, and the stand-in gives way.
  | refused      // The seeker wants it, and the stand-in won't hand it over.
  | passed_on    // The stand-in wants it, and the seeker is glad to be rid of it.
  | unclaimed    // Neither will fight for it, so it's a vacancy again.
  | neglected    // Nobody was doing it, so it's still a vacancy.

pub data Reunion { key duty: Duty, seeker: Villager, stand_in: Villager?, outcome: Outcome }

pub fn wants_back(rota: Rota, seeker: Villager, duty: Duty) -> Bool {
  rota.feeling(seeker, duty) is :keen | :devoted
}

pub fn is_dug_in(rota: Rota, duty: Duty) -> Bool {
  post = rota.posts.get(duty) else return false
  match rota.feeling(post.holder, duty) {
    :devoted => true
    :keen => post.days >= days_to_dig_in
    else => false
  }
}

table outcome_of(has_stand_in: Bool, is_wanted_back: Bool, is_dug_in: Bool) -> Outcome {
  false | _     | _     => :neglected
  true  | true  | false => :handed_back
  true  | true  | true  => :refused
  true  | false | true  => :passed_on
  true  | false | false => :unclaimed
}

// `last_day` is the rota just before the seekers come home.
fn outcome(last_day: Rota, seeker: Villager, duty: Duty) -> Outcome {
  outcome_of(
    last_day.posts.has(duty),
    wants_back(last_day, seeker, duty),
    is_dug_in(last_day, duty),
  )
}

// These two are the README's rule again, with none of the code above.
spec fn would_claim(rota: Rota, seeker: Villager, duty: Duty) -> Bool {
  first_feeling(seeker, duty) == :keen or (rota.awakened.has(seeker) and seeker.talent == duty)
}

spec fn would_keep(rota: Rota, post: Post, duty: Duty) -> Bool {
  (rota.awakened.has(post.holder) and post.holder.talent == duty)
    or (first_feeling(post.holder, duty) == :keen and post.days >= 3)
}

pub spec fn Reunion.is_true_of(self, before: Rota, last_day: Rota) -> Bool {
  is_claimed = would_claim(last_day, @seeker, @duty)
  before.holder(@duty) == @seeker
    and last_day.away.has(@seeker)
    and @stand_in == last_day.holder(@duty)
    and @outcome == match last_day.posts.get(@duty) {
      none => Outcome.neglected
      some(post) if would_keep(last_day, post, @duty) => if is_claimed {
        :refused
      } else {
        :passed_on
      }
      some(_) => if is_claimed { :handed_back } else { :unclaimed }
    }
}

// What the player is told is what happens.
pub spec fn Reunion.is_honored_in(self, after: Rota) -> Bool {
  match @outcome {
    :handed_back => after.holder(@duty) == @seeker
    :refused | :passed_on => @stand_in is not none and after.holder(@duty) == @stand_in
    :unclaimed | :neglected => is_fairly_filled(after, @duty)
  }
}

// There's one reunion for each duty that a seeker held before setting out, and no other.
pub fn reunions(before: Rota, last_day: Rota) -> List<Reunion> {
  claim every reunion in result { reunion.is_true_of(before, last_day) }
  claim result.map(reunion => reunion.duty)
    == Duty.all.filter(duty => before.holder(duty) is some(who) and last_day.away.has(who))

  Duty.all.filter_map(duty => {
    seeker = try before.holder(duty)
    if not last_day.away.has(seeker) { return none }
    Reunion {
      duty,
      seeker,
      stand_in: last_day.holder(duty),
      outcome: outcome(last_day, seeker, duty),
    }
  })
}

// Who has the duty once any reunion is over, and before the vacancies are offered round.
spec fn settled_holder(before: Rota, last_day: Rota, duty: Duty) -> Villager? {
  if before.holder(duty) is some(seeker) and last_day.away.has(seeker) {
    match outcome(last_day, seeker, duty) {
      :handed_back => some(seeker)
      :refused | :passed_on => last_day.holder(duty)
      :unclaimed | :neglected => none
    }
  } else {
    last_day.holder(duty)
  }
}

// Nobody finds a talent on the road.
pub spec fn seekers_are_unchanged(before: Rota, later: Rota) -> Bool {
  every who in later.away { later.awakened.has(who) == before.awakened.has(who) }
}

pub fn welcome_home(before: Rota, last_day: Rota) -> Village {
  proved require seekers_are_unchanged(before, last_day)
  claim result.rota.away.is_empty() and identical(result.rota.awakened, last_day.awakened)
  claim every duty: Duty {
    match settled_holder(before, last_day, duty) {
      some(holder) => result.rota.holder(duty) == holder
      none => is_fairly_filled(result.rota, duty)
    }
  }

  claim is_refilled(settle(before, last_day), result)
  claim every reunion in reunions(before, last_day) { reunion.is_honored_in(result.rota) }

  // Someone who stayed at home in their right place is never turned out of it.
  claim every who: Villager {
    if last_day.is_in_place(who) { result.rota.is_in_place(who) }
  }

  Village.from_rota(settle(before, last_day))
}

fn settle(before: Rota, last_day: Rota) -> Rota {
  proved require seekers_are_unchanged(before, last_day)
  claim result.away.is_empty() and identical(result.awakened, last_day.awakened)
  claim every duty: Duty {
    result.holder(duty) == settled_holder(before, last_day, duty)
  }

  var rota = copy last_day
  rota.call_home()
  posts = before.posts.entry_list()
  for at, entry in posts {
    invariant rota.away.is_empty() and identical(rota.awakened, last_day.awakened)
    invariant every duty: Duty {
      rota.holder(duty)
        == if before.posts.position(duty) is some(place) and place < at {
          settled_holder(before, last_day, duty)
        } else {
          last_day.holder(duty)
        }
    }

    // A seeker only takes back what fitted in their day before, so there's always time for it.
    invariant every who in last_day.away { rota.busy_hours(who) <= hours_among(posts[..at], who) }

    (duty, seeker) = (entry.key, entry.value.holder)
    if not last_day.away.has(seeker) { continue }
    prove hours_among(posts[..at], seeker) + duty.hours <= before.busy_hours(seeker)
    prove before.posts.get(duty) == entry.value
    prove rota.could_take(seeker, duty)
    match outcome(last_day, seeker, duty) {
      :handed_back => rota.appoint(seeker, duty)
      :unclaimed => rota.vacate(duty)
      :refused | :passed_on | :neglected => {}
    }
  }

  rota
}
