// The whole of a chase again, in the README's words and with none of the rules' code. It shares
// only the cast's tables.
import ./cast { Duty, Villager, first_feeling }
import ./chase { Chase, Plan }
import ./helpers { a_thousand_games, drawn_game, replay }
import ./homecoming { Outcome, Reunion }
import ./village { Village }

const keen = 4
const born_to_it = 5

// `holders` and `days_held` have a place for each duty, and `knows_talent` for each villager.
data Model {
  holders: List<Villager?>,
  days_held: List<Int>,
  knows_talent: List<Bool>,
  away: List<Villager> = [],
}

// Nothing but who holds what, and who knows their talent, is carried from one chase to the next.
fn Model.new(village: Village) -> Model {
  Model {
    holders: Duty.all.map(duty => village.rota.holder(duty)),
    days_held: Duty.all.map(_ => 0),
    knows_talent: Villager.all.map(who => village.rota.awakened.has(who)),
  }
}

fn Model.willingness(self, who: Villager, duty: Duty) -> Int {
  if not @knows_talent[Int(who)] { return first_feeling(who, duty).willingness }
  if duty == who.talent { born_to_it } else { 0 }
}

fn Model.give(edit self, duty: Duty, holder: Villager?) {
  @holders[Int(duty)] = holder
  @days_held[Int(duty)] = 0
}

// The eldest is asked first, and so wins a tie.
fn Model.offer_vacancies(edit self) {
  for duty in Duty.all {
    if @holders[Int(duty)] is not none { continue }
    var chosen: Villager? = none, most_willing = 0
    for who in Villager.all.sorted_by(who => -who.age) {
      busy = Duty.all.filter(other => @holders[Int(other)] == who).sum(other => other.hours)
      if @away.has(who) or busy + duty.hours > who.hours { continue }
      if @willingness(who, duty) > most_willing {
        (chosen, most_willing) = (some(who), @willingness(who, duty))
      }
    }

    @give(duty, chosen)
  }
}

fn Model.set_out(edit self, seekers: [Villager]) {
  @away = seekers
  for duty in Duty.all {
    if @holders[Int(duty)] is some(who) and seekers.has(who) { @give(duty, none) }
  }

  @offer_vacancies()
}

fn Model.pass_a_day(edit self) {
  for duty in Duty.all {
    who = @holders[Int(duty)] else continue
    @days_held[Int(duty)] += 1
    if duty == who.talent and @days_held[Int(duty)] == 2 { @knows_talent[Int(who)] = true }
  }

  for duty in Duty.all {
    who = @holders[Int(duty)] else continue
    if @knows_talent[Int(who)] and duty != who.talent { @give(duty, none) }
  }

  @offer_vacancies()
}

fn Model.outcome(self, seeker: Villager, duty: Duty) -> Outcome {
  stand_in = @holders[Int(duty)] else return :neglected
  wants_it_back = @willingness(seeker, duty) >= keen
  will_keep_it = @willingness(stand_in, duty) == born_to_it
    or (@willingness(stand_in, duty) == keen and @days_held[Int(duty)] >= 3)
  if will_keep_it {
    return if wants_it_back { :refused } else { :passed_on }
  }

  if wants_it_back { :handed_back } else { :unclaimed }
}

fn Model.come_home(edit self, old_holders: [Villager?]) -> List<Reunion> {
  var reunions = List<Reunion>()
  for duty in Duty.all {
    seeker = old_holders[Int(duty)] else continue
    if not @away.has(seeker) { continue }
    outcome = @outcome(seeker, duty)
    reunions.push(Reunion { duty, seeker, stand_in: @holders[Int(duty)], outcome })
    if outcome == :handed_back { @give(duty, seeker) }
    if outcome == :unclaimed { @give(duty, none) }
  }

  @away = []
  @offer_vacancies()
  reunions
}

fn Model.expect_to_match(self, village: Village) {
  real = Model(village)
  expect real.holders == @holders
  expect real.knows_talent == @knows_talent
  expect Villager.all.filter(who => village.rota.away.has(who)) == @away
}

fn expect_model_to_agree(chase: Chase) {
  var model = Model(chase.before)
  old_holders = copy model.holders
  model.set_out(chase.seekers)
  model.expect_to_match(chase.days[0])
  for evening in chase.days[1..] {
    model.pass_a_day()
    model.expect_to_match(evening)
  }

  reunions = model.come_home(old_holders)
  expect chase.reunions == reunions
  model.expect_to_match(chase.after)
}

test "in any game, every day and every homecoming matches a plain model" (
  seed: u32,
  plans: List<Plan>,
) {
  for chase in drawn_game(seed) + replay(plans) { expect_model_to_agree(chase) }
}

test "a thousand games match the plain model" {
  for chase in a_thousand_games() { expect_model_to_agree(chase) }
}
