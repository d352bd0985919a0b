// What's saved of a tale, and how its best is kept.
import json { Json }
import ./chase { Plan }
import ./tales { Tale, terms_of, wish_of }
import ./telling { Telling }

// Only plans are saved: the rainbows so far, and those of the best earlier win. Both are played
// again, so no save can break a rule, or have a best that wasn't won.
pub data Saved { plans: List<Plan> = [], best: List<Plan>? = none }
pub Saved is Json

// How many of the plans it takes to win the tale, if they do win it.
fn rainbows_to_win(tale: Tale, plans: [Plan]) -> Int? {
  spec telling = Telling(tale, plans)
  claim (result is not none) == (telling.fate() == :won)
  claim if result is some(rainbows) {
    rainbows == telling.chases.size
      and wish_of(tale).is_granted_in(telling.village())
      and (every chase in telling.chases { terms_of(tale).hold_through(chase) })
      and not (terms_of(tale).days is some(days) and telling.days_used() > days)
  }

  told = Telling(tale, plans)
  if told.fate() == :won { told.chases.size } else { none }
}

fn is_better(rainbows: Int?, than: Int?) -> Bool {
  rainbows is some(mine) and not (than is some(theirs) and theirs <= mine)
}

// The fewest rainbows that have won the tale. The saved plans count once their seekers are home.
pub fn Saved.fewest_rainbows(self, tale: Tale, are_home: Bool) -> Int? {
  spec earlier_win = if @best is some(best) { rainbows_to_win(tale, best) } else { none }
  spec this_win = if are_home { rainbows_to_win(tale, @plans) } else { none }
  claim result == earlier_win or result == this_win
  claim if earlier_win is some(rainbows) { result is some(fewest) and fewest <= rainbows }
  claim if this_win is some(rainbows) { result is some(fewest) and fewest <= rainbows }

  earlier = if @best is some(best) { rainbows_to_win(tale, best) } else { none }
  if not are_home { return earlier }
  latest = rainbows_to_win(tale, @plans)
  if is_better(latest, earlier) { latest } else { earlier }
}

// What a press does to a tale's plans, and what the tab was showing at the time.
pub data Change { tale: Tale, from: List<Plan>, are_home: Bool, to: List<Plan> }

// A tab that was asleep may have missed another's save. A press there is meant for a game that has
// gone, so it changes nothing, and this returns false.
pub fn Saved.apply(edit self, change: Change) -> Bool {
  claim result == (old @plans == change.from)
  claim if result { @plans == change.to } else { identical(self, old self) }

  // The best outlasts the plans that won it, whatever takes their place.
  claim if result {
    @fewest_rainbows(change.tale, false) == (old self).fewest_rainbows(change.tale, change.are_home)
  }

  if @plans != change.from { return false }
  if @fewest_rainbows(change.tale, change.are_home) != @fewest_rainbows(change.tale, false) {
    @best = copy @plans
  }

  @plans = change.to
  true
}
