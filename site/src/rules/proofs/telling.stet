// Why two more days take nothing away from what the player has been told.
part of telling

// The page saves the longer plans, and tells the tale again from those alone.
pub proof fn keeps_what_was_read(told: Telling, plans: List<Plan>, retold: Telling) {
  require told.plans_kept_shining() == plans

  require identical(retold, Telling(told.tale, plans))

  spec last = told.chases.size - 1

  // No rainbow is lost or added, and the earlier chases are as they were.
  claim retold.plans == plans and retold.chases.size == told.chases.size
  claim every n in 0..last { identical(retold.chases[n], told.chases[n]) }

  // The same seekers are away for two more days, and the days before those are as they were.
  claim identical(retold.chases[last].before, told.chases[last].before)
  claim retold.chases[last].seekers == told.chases[last].seekers
  claim retold.chases[last].days.size == told.chases[last].days.size + 2
  claim every n, day in told.chases[last].days { identical(retold.chases[last].days[n], day) }

  // A telling stops only at a rainbow that can't shine, and there's no such one.
  prove retold.tale == told.tale
  prove is_two_days_longer(plans, told.plans)
  if retold.plans.size < plans.size { shines_again(told, retold, plans) }
  chases_agree(told, retold, last)
  days_agree(told.chases[last], retold.chases[last], told.chases[last].days.size - 1)
}

proof fn shines_again(told: Telling, so_far: Telling, plans: List<Plan>) {
  require told.plans_kept_shining() == plans and so_far.tale == told.tale
  require so_far.plans.size < plans.size and so_far.plans == plans[..so_far.plans.size]
  claim so_far.can_shine(plans[so_far.plans.size])

  next = so_far.plans.size
  last = plans.size - 1
  chases_agree(told, so_far, next)
  prove identical(so_far.village(), told.chases[next].before)
  prove not who_can_see(so_far.village(), plans[next].end).is_empty()
  prove not wish_of(told.tale).is_granted_in(so_far.village())
  prove every chase in so_far.chases { terms_of(told.tale).hold_through(chase) }
  prove so_far.plans == told.plans[..next]
  prove told.plans[..next].sum(plan => plan.spell.days) + told.plans[next].spell.days
    <= told.plans.sum(plan => plan.spell.days)
}

proof fn chases_agree(one: Telling, other: Telling, count: Int) {
  require one.tale == other.tale and 0 <= count <= min(one.plans.size, other.plans.size)
  require every n in 0..count { one.plans[n] == other.plans[n] }
  claim every n in 0..count { identical(one.chases[n], other.chases[n]) }

  if count == 0 { return }
  chases_agree(one, other, count - 1)
  days_agree(one.chases[count - 1], other.chases[count - 1], one.chases[count - 1].days.size - 1)
}

proof fn days_agree(one: Chase, other: Chase, up_to: Int) {
  require are_days_of(one.before, one.seekers, one.days.size - 1, one.days)
  require are_days_of(one.before, one.seekers, other.days.size - 1, other.days)
  require 0 <= up_to < min(one.days.size, other.days.size)
  claim every n in 0..=up_to { identical(one.days[n], other.days[n]) }

  if up_to > 0 { days_agree(one, other, up_to - 1) }
}
