import ./sight { distance_squared }

const standing_places = Duty.all.map(doorstep) + Villager.all.map(haunt)

test "nobody stands inside a wall or a tree, where they'd never see anything" {
  for place in standing_places { expect can_see(place, place, obstacles) }
}

test "nobody stands on top of anybody else" {
  for i, place in standing_places {
    for other in standing_places[..i] { expect distance_squared(place, other) >= 60 * 60 }
  }
}

test "people stand at their longest duty, or else at their haunt" {
  expect spot_of(Rota(), :mossie) == doorstep(:postie)
  expect spot_of(Rota(), :nuala) == haunt(:nuala)
}

test "the big house hides from Nuala what Gran can see" {
  end = at(690, 215)
  expect distance_squared(haunt(:nuala), end) < 230 * 230
  expect Villager.all.filter(who => sees_rainbow(Rota(), who, end)) == [:gran]
}

test nearest_on_meadow {
  0, 0       => at(20, 150)
  730, 300   => at(730, 300)
  2000, 2000 => at(980, 645)
}

test "of two duties that take as long, someone stands at the one that's higher in the table" {
  var rota = Rota().without([:bridie, :declan])
  for duty in [Duty.ringer, :postie] { rota.vacate(duty) }
  for duty in [Duty.publican, :baker] {
    if rota.could_take(:mossie, duty) { rota.appoint(:mossie, duty) }
  }

  expect rota.duties_of(:mossie) == [:baker, :publican]
  expect spot_of(rota, :mossie) == doorstep(:baker)
}

test "every house and every tree hides what's behind it" {
  houses = [Duty.baker, :tyrant, :publican, :teacher, :ringer, :postie, :smith].map(workplace)
  for solid in houses + trees {
    (x, y) = (solid.center.x, solid.center.y)
    expect not can_see(at(x, y - 50), at(x, y + 50), obstacles)
  }
}
