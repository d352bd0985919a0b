// What a stuck player should do next for one villager.
import ./cast { Villager }
import ./chase { Chase, Plan, Spell, luring, who_can_see }
import ./lures { Lure, can_lure, easiest_lure }
import ./rota { Rota }
import ./sight { Spot }
import ./terms { Terms }
import ./village { Village }

part proofs/hints

// A villager gets the first of these that applies. Only rainbows that keep the terms are counted.
pub type Hint =
  | holds_duty               // They have the duty that they're born to, and no promise is at stake.
  | safe_lure(Lure)          // They have the duty, and this keeps the promise while it shows.
  | promise_forbids          // They have the duty, but no rainbow that they'd miss is safe.
  | lure(Lure)               // They haven't the duty, and this leaves them in their right place.
  | first_step(Lure)         // They haven't the hours, and this gives them the hours or the duty.
  | lacks_time               // No one rainbow would do it, and they haven't the hours.
  | blocked(List<Villager>)  // No one rainbow would do it, and these people are in the way.

// The rainbow that a hint names, if it names one.
pub fn Hint.named_lure(self) -> Lure? {
  if self is :safe_lure(lure) | :lure(lure) | :first_step(lure) { lure } else { none }
}

spec fn keeps_terms(village: Village, terms: Terms, plan: Plan) -> Bool {
  terms.hold_through(Chase(village, plan))
    and not (terms.days is some(days) and plan.spell.days > days)
}

pub fn hint_for(village: Village, terms: Terms, who: Villager) -> Hint {
  require village.rota.away.is_empty()
  spec has_duty = village.rota.holder(who.talent) == who
  claim (result == :holds_duty) == (has_duty and terms.promise is none)
  claim if result is :safe_lure(_) | :promise_forbids { has_duty }
  claim if result is :lure(_) | :first_step(_) | :lacks_time | :blocked(_) { not has_duty }
  claim if result is :first_step(_) | :lacks_time { not village.rota.has_time(who, who.talent) }
  claim if result is :blocked(_) { village.rota.has_time(who, who.talent) }
  claim if result is :blocked(people) { people == in_the_way(village.rota, who) }

  // A hint can be followed.
  claim if result is :safe_lure(lure) | :lure(lure) | :first_step(lure) {
    can_lure(village, lure.seekers)
  }

  // Following it never breaks the terms, wherever the player finds to park.
  claim every end: Spot {
    if result is :safe_lure(lure) | :lure(lure) | :first_step(lure) {
      who_can_see(village, end) != lure.seekers
        or keeps_terms(village, terms, Plan { end, spell: lure.spell })
    }
  }

  // And it comes true.
  claim every end: Spot {
    match result {
      :holds_duty if not who_can_see(village, end).has(who) => every spell: Spell {
        Chase(village, Plan { end, spell }).after.rota.is_in_place(who)
      }
      :safe_lure(lure) | :lure(lure) if who_can_see(village, end) == lure.seekers =>
        Chase(village, Plan { end, spell: lure.spell }).after.rota.is_in_place(who)
      :first_step(lure) if who_can_see(village, end) == lure.seekers =>
        has_time_or_duty(Chase(village, Plan { end, spell: lure.spell }).after.rota, who)
      else => true
    }
  }

  // No rainbow that keeps the terms, with room to park in, would have made a better hint.
  claim every end: Spot {
    every spell: Spell {
      rival = Lure { seekers: who_can_see(village, end), spell }
      after = Chase(village, Plan { end, spell }).after.rota
      if can_lure(village, rival.seekers) and keeps_terms(village, terms, Plan { end, spell }) {
        match result {
          :holds_duty => true
          :safe_lure(lure) | :lure(lure) =>
            not after.is_in_place(who) or lure.is_no_harder_than(rival)
          :first_step(lure) => not after.is_in_place(who)
            and (not has_time_or_duty(after, who) or lure.is_no_harder_than(rival))
          :lacks_time => not has_time_or_duty(after, who)
          :promise_forbids | :blocked(_) => not after.is_in_place(who)
        }
      }
    }
  }

  // With a promise to keep, not just any rainbow will do, even for someone who has the duty.
  is_holder = village.rota.holder(who.talent) == who
  if is_holder and terms.promise is none { return :holds_duty }
  if easiest_lure(
    village,
    lure => rota_after(village, terms, lure) is some(after) and after.is_in_place(who),
  ) is some(lure) {
    return if is_holder { :safe_lure(lure) } else { :lure(lure) }
  }

  if is_holder { return :promise_forbids }
  if village.rota.has_time(who, who.talent) { return :blocked(in_the_way(village.rota, who)) }
  if easiest_lure(
    village,
    lure => rota_after(village, terms, lure) is some(after) and has_time_or_duty(after, who),
  ) is some(lure) {
    return :first_step(lure)
  }

  :lacks_time
}

fn has_time_or_duty(rota: Rota, who: Villager) -> Bool {
  rota.has_time(who, who.talent) or rota.holder(who.talent) == who
}

// The rota after the homecoming, or none if the lure would break the terms.
fn rota_after(village: Village, terms: Terms, lure: Lure) -> Rota? {
  if not terms.have_time_for(lure.spell) { return none }
  chase = luring(village, lure.seekers, lure.spell)
  if terms.first_breach(chase) is none { chase.after.rota } else { none }
}

// `who` is first in line for their talent, in what's `left`, just when all the `people` have gone.
spec fn hangs_on(people: [Villager], gone: [Villager], left: Rota, who: Villager) -> Bool {
  opaque
  is_first_in_line = left.holder(who.talent) is none and left.successor(who.talent) == who
  gone.has(who) or is_first_in_line == people.all(other => gone.has(other))
}

// The duty's holder, and everyone who would be offered it first.
fn in_the_way(rota: Rota, who: Villager) -> List<Villager> {
  proved require rota.could_take(who, who.talent)
  proved require rota.holder(who.talent) is some(holder) and holder != who
  claim not result.is_empty() and not result.has(who)

  // Whoever else goes, the way is clear if all of these go, and not if one of them stays.
  claim every gone: List<Villager> { hangs_on(result, gone, rota.without(gone), who) }

  duty = who.talent
  people = Villager.all.filter(
    other => rota.holder(duty) == other
      or (rota.could_take(other, duty) and rota.outranks(other, who, duty))
  )

  prove every gone: List<Villager> { hangs_on(people, gone, rota.without(gone), who) } by {
    only_those_ahead_matter(rota, who, people, gone)
  }

  prove rota.holder(duty) is some(holder) and people.has(holder)
  people
}
