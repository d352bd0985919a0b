// Why vacancies that are filled one after another are each filled fairly in their turn.
part of rota

// Filling `offered` keeps the rule for the vacancies above it, and meets it for `offered` too.
proof fn one_more_offer(before: Rota, so_far: Rota, next: Rota, offered: Duty) {
  require only_gains_posts(before, so_far) and only_changes_post(so_far, next, offered)
  require not before.posts.has(offered) and next.holder(offered) == so_far.successor(offered)
  require every duty: Duty {
    before.posts.has(duty)
      or if Int(duty) < Int(offered) {
        went_to_most_willing(before, so_far, duty)
      } else {
        not so_far.posts.has(duty)
      }
  }

  claim every duty: Duty {
    before.posts.has(duty) or Int(duty) > Int(offered) or went_to_most_willing(before, next, duty)
  }

  prove every duty: Duty {
    every who: Villager {
      if Int(duty) <= Int(offered) {
        hours_when_offered(before, next, who, duty) == hours_when_offered(before, so_far, who, duty)
      }
    }
  } by {
    later_offers_dont_count(before, so_far, next, who, duty, offered)
  }

  prove every who: Villager {
    hours_when_offered(before, so_far, who, offered) == so_far.busy_hours(who)
  } by {
    all_hours_count(before, so_far, who, offered)
  }

  prove every who: Villager {
    was_free_for(before, next, who, offered) == so_far.could_take(who, offered)
  }

  prove went_to_most_willing(before, next, offered)
}

proof fn later_offers_dont_count(
  before: Rota,
  so_far: Rota,
  next: Rota,
  who: Villager,
  duty: Duty,
  later: Duty,
) {
  require only_changes_post(so_far, next, later)
  require not before.posts.has(later)
  claim if Int(duty) <= Int(later) {
    hours_when_offered(before, next, who, duty) == hours_when_offered(before, so_far, who, duty)
  }

  if Int(duty) > Int(later) { return }
  sum_same(
    Duty.all,
    other => if before.posts.has(other) or Int(other) < Int(duty) {
      hours_at(next, who, other)
    } else {
      0
    },
    other => if before.posts.has(other) or Int(other) < Int(duty) {
      hours_at(so_far, who, other)
    } else {
      0
    },
  )
}

proof fn all_hours_count(before: Rota, so_far: Rota, who: Villager, offered: Duty) {
  require every duty: Duty {
    before.posts.has(duty) or Int(duty) < Int(offered) or not so_far.posts.has(duty)
  }

  claim hours_when_offered(before, so_far, who, offered) == so_far.busy_hours(who)

  hours_add_up(so_far, who, so_far.posts.size)
  sum_same(
    Duty.all,
    duty => if before.posts.has(duty) or Int(duty) < Int(offered) {
      hours_at(so_far, who, duty)
    } else {
      0
    },
    duty => hours_if_among(so_far, who, so_far.posts.size, duty),
  )
}

// Adding up the first posts in the map's order comes to the same as going down the table.
proof fn hours_add_up(rota: Rota, who: Villager, count: Int) {
  require 0 <= count <= rota.posts.size
  claim hours_among(rota.posts.entry_list()[..count], who)
    == Duty.all.sum(duty => hours_if_among(rota, who, count, duty))

  if count == 0 { return }
  hours_add_up(rota, who, count - 1)
  last = rota.posts.entry_list()[count - 1]
  sum_differs_at(
    Duty.all,
    Int(last.key),
    duty => hours_if_among(rota, who, count, duty),
    duty => hours_if_among(rota, who, count - 1, duty),
  )
}

spec fn hours_if_among(rota: Rota, who: Villager, count: Int, duty: Duty) -> Int {
  if rota.posts.position(duty) is some(at) and at < count { hours_at(rota, who, duty) } else { 0 }
}
