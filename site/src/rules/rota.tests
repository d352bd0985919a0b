fn without(seekers: [Villager]) -> Rota {
  var rota = Rota()
  rota.send_away(seekers)
  rota.fill_vacancies()
  rota
}

test "every duty is held at first" {
  expect Duty.all.all(duty => Rota().holder(duty) is not none)
  expect Rota().duties_of(:mossie) == [:ringer, :postie]
  expect Rota().busy_hours(:mossie) == 6
  expect Rota().duties_of(:nuala).is_empty()
}

test "the keenest gets a vacancy, ahead of his elders" {
  expect without([:bridie]).holder(:baker) == :mossie
}

test "of two who are equally willing, the elder gets it" {
  expect without([:bridie, :mossie]).holder(:baker) == :tom
  expect without([:bridie, :mossie, :tom]).holder(:baker) == :nuala
}

test "someone keen is passed over if he has no time" {
  expect Rota().feeling(:quill, :tyrant) == :keen
  expect without([:gran]).holder(:tyrant) == :nuala
}

test "taking one vacancy uses up the time for the next" {
  rota = without([:bridie, :quill])
  expect rota.holder(:baker) == :mossie
  expect rota.holder(:teacher) == :nuala
}

test "a duty that nobody can take is neglected" {
  expect without([:gran, :nuala]).holder(:tyrant) is none
  expect without(Villager.all).posts.is_empty()
}

test "the wedding and the topsy-turvy village begin with their own holders, and no talents found" {
  holders = Beginning.all.map(
    beginning => Duty.all.filter_map(duty => Rota(beginning).holder(duty)?.called).join(", ")
  )

  expect holders == [
    "Bridie, Tom, Gran, Declan, Oona, Quill, Mossie, Tadhg, Mossie, Fergal",
    "Nuala, Tom, Gran, Tadhg, Fergal, Mossie, Tom, Declan, Quill, Oona",
    "Fergal, Gran, Gran, Bridie, Tadhg, Mossie, Mossie, Declan, Quill, Oona",
  ]
  expect Beginning.all.all(beginning => Rota(beginning).awakened.is_empty())
}
