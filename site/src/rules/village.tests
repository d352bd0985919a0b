fn after_days(seekers: [Villager], days: Int) -> Rota {
  var village = Village().after_setting_out(seekers)
  for _ in 0..days { village = village.after_a_day() }
  village.rota
}

test "a talent shows after two days at it, and not sooner" {
  expect after_days([:gran], 1).awakened.is_empty()
  expect after_days([:gran], 2).awakened.keys() == [:nuala]
  expect after_days([:gran], 2).feeling(:nuala, :tyrant) == :devoted
}

test "a stand-in who has no talent for the duty never finds one" {
  expect after_days([:bridie], 6).awakened.is_empty()
}

test "someone who finds a talent leaves a gap, and so the change runs on" {
  // Mossie takes the pub, and on the second evening he gives up the bell and the post.
  expect after_days([:declan, :gran], 1).duties_of(:mossie) == [:publican, :ringer, :postie]
  second = after_days([:declan, :gran], 2)
  expect second.duties_of(:mossie) == [:publican]
  expect second.holder(:ringer) == :tadhg and second.holder(:postie) == :oona

  // Those were their talents too, so two days later the fiddle and the flock change hands.
  fourth = after_days([:declan, :gran], 4)
  expect fourth.holder(:fiddler) == :quill and fourth.holder(:shepherd) == :fergal
}

test "someone who has found their talent has no time for anything else" {
  rota = after_days([:gran], 2)
  expect rota.busy_hours(:nuala) == 4 and not rota.has_time(:nuala, :ringer)
}
