data Trip { outcomes: List<(Duty, Outcome)>, home: Village }

fn trip(from: Village, seekers: [Villager], days: Int) -> Trip {
  var village = from.after_setting_out(seekers)
  for _ in 0..days { village = village.after_a_day() }
  outcomes = reunions(from.rota, village.rota).map(reunion => (reunion.duty, reunion.outcome))
  Trip { outcomes, home: welcome_home(from.rota, village.rota) }
}

test "a stand-in who has found her talent won't hand it over" {
  result = trip(Village(), [:gran], 2)
  expect result.outcomes == [(:tyrant, :refused)]
  expect result.home.rota.holder(:tyrant) == :nuala
}

test "a stand-in who isn't keen hands a duty back" {
  result = trip(Village(), [:tadhg], 6)
  expect result.outcomes == [(:fiddler, :handed_back)]
  expect result.home.rota.holder(:fiddler) == :tadhg
}

test "a keen stand-in keeps a duty from the third day on" {
  expect trip(Village(), [:bridie], 2).outcomes == [(:baker, :unclaimed)]
  expect trip(Village(), [:bridie], 3).outcomes == [(:baker, :passed_on)]
}

test "a duty that nobody fights for is offered round again" {
  // Tadhg has no time to be shepherd, and Fergal minds it less than Oona does.
  result = trip(Village(), [:oona], 2)
  expect result.outcomes == [(:shepherd, :unclaimed)]
  expect result.home.rota.holder(:shepherd) == :fergal
}

test "a neglected duty is taken up again once someone is home to do it" {
  result = trip(Village(), [:gran, :nuala], 4)
  expect result.outcomes == [(:tyrant, :neglected)]
  expect result.home.rota.holder(:tyrant) == :gran
}

test "someone who is lured from their right place can lose it, and win it back" {
  settled = trip(Village(), [:gran], 2).home
  expect trip(settled, [:nuala], 2).home.rota.is_in_place(:nuala)

  ousted = trip(settled, [:nuala], 4)
  expect ousted.outcomes == [(:tyrant, :refused)] and ousted.home.rota.holder(:tyrant) == :gran
  expect trip(ousted.home, [:gran], 2).home.rota.is_in_place(:nuala)
}
