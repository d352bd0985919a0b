// One go at a tale: the rainbows that have shone in it, and how it stands.
import ./chase { Chase, Plan, are_days_of, is_chase_of, who_can_see }
import ./tales { Tale, terms_of, wish_of }
import ./terms { Breach, Terms }
import ./village { Village }

part proofs/telling

pub type Fate = unfinished | won | broke_promise(Breach) | out_of_days

pub type Telling {
  pub readonly tale: Tale,
  pub readonly plans: List<Plan> = [],
  pub readonly chases: List<Chase> = [],
}
  // Each chase begins where the one before it ended, and somebody sees every rainbow.
  claim @chases.size == @plans.size
  claim every n, chase in @chases {
    before = if n == 0 { Village(@tale.beginning) } else { @chases[n - 1].after }
    is_chase_of(before, @plans[n], chase)
  }
  claim every chase in @chases {
    not chase.seekers.is_empty() and chase.after.rota.away.is_empty()
  }
  // No rainbow shines after a broken promise or a granted wish, or for more days than there are.
  claim every n in 1..@chases.size {
    terms_of(@tale).hold_through(@chases[n - 1])
      and not wish_of(@tale).is_granted_in(@chases[n - 1].after)
  }
  claim @chases.is_empty() or not wish_of(@tale).is_granted_in(Village(@tale.beginning))
  claim if terms_of(@tale).days is some(days) { @plans.sum(plan => plan.spell.days) <= days }

// Plays the plans in turn. The page never saves one that couldn't shine, but if a save has one, the
// telling stops there.
pub fn Telling.new(tale: Tale, plans: [Plan]) -> Telling {
  claim result.tale == tale
  claim result.plans.size <= plans.size and result.plans == plans[..result.plans.size]
  claim if plans.get(result.plans.size) is some(next) { not result.can_shine(next) }

  var telling = Telling { tale }
  for at, plan in plans {
    invariant telling.tale == tale and telling.plans == plans[..at]

    if not telling.can_shine(plan) { return telling }
    telling.shine(plan)
  }

  telling
}

// The village after the last homecoming, or on the tale's first morning.
pub fn Telling.village(self) -> Village {
  claim result.rota.away.is_empty()

  @chases.last()?.after else Village(@tale.beginning)
}

pub fn Telling.days_used(self) -> Int { @plans.sum(plan => plan.spell.days) }

pub fn Telling.can_undo(self) -> Bool { not @chases.is_empty() }

// The terms that the next rainbow has to keep: the same promise, and the days that are left.
pub fn Telling.terms_left(self) -> Terms {
  terms = terms_of(@tale)
  Terms { ..terms, days: terms.days.map(days => days - @days_used()) }
}

pub fn Telling.fate(self) -> Fate {
  spec terms = terms_of(@tale)
  spec is_kept = every chase in @chases { terms.hold_through(chase) }
  spec is_granted = wish_of(@tale).is_granted_in(@village())
  spec days_used = @plans.sum(plan => plan.spell.days)
  claim (result is :broke_promise(_)) == not is_kept
  claim (result == :won) == (is_kept and is_granted)
  claim (result == :out_of_days) == (is_kept and not is_granted and terms.days == days_used)
  claim if result is :broke_promise(_) | :out_of_days { terms.can_lose_tale() }
  claim if result is :broke_promise(breach) {
    @chases.last() is some(chase) and terms.first_breach(chase) == breach
  }

  if @chases.last() is some(chase) and terms_of(@tale).first_breach(chase) is some(breach) {
    return :broke_promise(breach)
  }

  if wish_of(@tale).is_granted_in(@village()) { return :won }
  if @terms_left().days == 0 { :out_of_days } else { :unfinished }
}

// A rainbow that would break the promise may still shine.
pub fn Telling.can_shine(self, plan: Plan) -> Bool {
  spec days_needed = @plans.sum(earlier => earlier.spell.days) + plan.spell.days
  claim result
    == (@fate() == :unfinished
      and not (terms_of(@tale).days is some(days) and days_needed > days)
      and not who_can_see(@village(), plan.end).is_empty())

  @fate() == :unfinished
    and @terms_left().have_time_for(plan.spell)
    and not who_can_see(@village(), plan.end).is_empty()
}

// The plans, with two more days for the last rainbow. This is none if it's a deluge, or the days
// aren't there. The fate doesn't come into it, since that's only known after the homecoming.
pub fn Telling.plans_kept_shining(self) -> List<Plan>? {
  spec is_short = @plans.last() is some(plan) and plan.spell != :deluge
  spec days_needed = @plans.sum(plan => plan.spell.days) + 2
  claim (result is not none)
    == (is_short and not (terms_of(@tale).days is some(days) and days_needed > days))
  claim if result is some(plans) { is_two_days_longer(plans, @plans) }

  last = try @plans.last()
  spell = try last.spell.longer()
  if @terms_left().days is some(left) and spell.days - last.spell.days > left { return none }
  @plans[..@plans.size - 1] + [Plan { ..last, spell }]
}

// They're the same rainbows in the same places, and only the last lasts longer.
spec fn is_two_days_longer(longer: [Plan], plans: [Plan]) -> Bool {
  last = plans.size - 1
  longer.size == plans.size
    and last >= 0
    and longer[..last] == plans[..last]
    and longer[last].end == plans[last].end
    and longer[last].spell.days == plans[last].spell.days + 2
}

fn Telling.shine(edit self, plan: Plan) {
  proved require @can_shine(plan)
  claim @tale == old @tale and @plans == old @plans + [plan]

  chase = Chase(@village(), plan)
  @chases.push(chase)
  @plans.push(plan)
}
