import ./cast { Duty, Villager }
import ./helpers { deluge, drawn_plans, shower, soak, win_at_par }

fn in_place(telling: Telling) -> List<Villager> {
  Villager.all.filter(who => telling.village().rota.is_in_place(who))
}

fn bakery_neglected_on(day: Int) -> Fate {
  :broke_promise(Breach { when: :day(day), lapse: :neglected([:baker]) })
}

test "Bread and Iron is won with most of the village still stuck" {
  expect in_place(Telling(:bread_and_iron, win_at_par(:bread_and_iron))) == [:tadhg, :tom, :bridie]
}

test "a broken promise loses, even if the wish came true" {
  telling = Telling(:bread_and_iron, [shower(740, 250), soak(280, 610), soak(450, 550)])
  expect telling.chases.size == 3 and telling.fate() == bakery_neglected_on(4)
  expect in_place(telling).has(:tom) and in_place(telling).has(:bridie)
}

test "a promise stays broken when the homecoming fills the gap" {
  telling = Telling(:wedding, [shower(910, 430), shower(160, 510), shower(900, 460)])
  expect telling.chases.size == 3 and telling.fate() == bakery_neglected_on(2)
  expect telling.village().rota.holder(:baker) == :nuala
}

test "the wish wins on the last day, and without it the last day loses" {
  won = Telling(:fair, win_at_par(:fair))
  expect won.terms_left().days == 0 and won.fate() == :won
  expect Telling(:fair, [deluge(50, 180), shower(50, 180)]).fate() == :out_of_days
}

test "a spell that's longer than the days left can't shine" {
  telling = Telling(:fair, [deluge(50, 180), soak(50, 180), shower(50, 180)])
  expect telling.plans == [deluge(50, 180)] and telling.terms_left().days == 2
}

test "no rainbow shines in a tale that's won or lost" {
  more = [shower(50, 180), shower(730, 300)]
  expect Telling(:ballystill, win_at_par(:ballystill) + more).plans == win_at_par(:ballystill)
  expect Telling(:bad_knee, [shower(290, 590)] + more).plans == [shower(290, 590)]
}

test "two more days make the last shower a soak, and a soak a deluge, which is the longest" {
  first = shower(50, 180)
  expect Telling(:ballystill, [first, shower(730, 300)]).plans_kept_shining()
    == some([first, soak(730, 300)])
  expect Telling(:ballystill, [soak(730, 300)]).plans_kept_shining() == some([deluge(730, 300)])
  expect Telling(:ballystill, [first, deluge(730, 300)]).plans_kept_shining() is none
  expect Telling(:ballystill, []).plans_kept_shining() is none
}

test "two more days can be a tale's last, but can't go past them" {
  first = soak(50, 180)
  expect Telling(:fair, [first, shower(50, 180)]).plans_kept_shining() == some([first, first])
  expect Telling(:fair, [first, first]).plans_kept_shining() is none
}

// The tales' table again, with none of the code that judges them.
fn breaks_promise(tale: Tale, village: Village) -> Bool {
  neglected = Duty.all.filter(duty => village.rota.holder(duty) is none)
  match tale {
    :bread_and_iron => neglected.has(:baker)
    :bad_knee => village.rota.away.has(:fergal)
    :wedding => neglected.has(:baker) or neglected.has(:publican)
    else => false
  }
}

// Gives how many of the rainbows shine, and how the tale then stands.
fn plainly_told(tale: Tale, plans: [Plan]) -> (Int, Text) {
  wished_for: List<Villager> = if tale == :bread_and_iron { [:tom, :bridie] } else { Villager.all }
  var village = Village(tale.beginning)
  var days_left = match tale {
    :fair => 8
    :topsy_turvy => 14
    else => 1000
  }

  for n, plan in plans {
    chase = Chase(village, plan)
    if chase.seekers.is_empty() or plan.spell.days > days_left { return (n, "unfinished") }
    days_left -= plan.spell.days
    village = copy chase.after
    if chase.days.find_where(day => breaks_promise(tale, day)) is some(day) {
      return (n + 1, "broken on day {day}")
    }

    if breaks_promise(tale, village) { return (n + 1, "broken at home") }
    if wished_for.all(who => village.rota.is_in_place(who)) { return (n + 1, "won") }
    if days_left == 0 { return (n + 1, "out of days") }
  }

  (plans.size, "unfinished")
}

fn in_words(fate: Fate) -> Text {
  match fate {
    :unfinished => "unfinished"
    :won => "won"
    :broke_promise(breach) => match breach.when {
      :day(day) => "broken on day {day}"
      :after_homecoming => "broken at home"
    }
    :out_of_days => "out of days"
  }
}

test "two thousand goes at each tale end as a plain model says" {
  var seen = Set<Text>()
  for tale in Tale.all {
    for seed in 0..2000 {
      plans = drawn_plans(tale, u32(seed))
      telling = Telling(tale, plans)
      expect (telling.chases.size, in_words(telling.fate())) == plainly_told(tale, plans)
      seen.add(in_words(telling.fate()))
    }
  }

  for fate in ["unfinished", "won", "broken on day 0", "broken on day 4", "out of days"] {
    expect seen.has(fate)
  }
}

test "in five hundred goes at each tale, two more days are given just when a plain model would" {
  for tale in Tale.all {
    for seed in 0..500 {
      telling = Telling(tale, drawn_plans(tale, u32(seed)))
      var plans = copy telling.plans
      last = plans.pop() else continue
      plans.push(Plan { ..last, spell: if last.spell == :shower { :soak } else { :deluge } })
      is_allowed = last.spell != :deluge and plainly_told(tale, plans).0 == plans.size
      expect telling.plans_kept_shining() == if is_allowed { some(plans) } else { none }
    }
  }
}
