import ../rules/village { Village }

fn play(edit stage: Stage, cue: Cue, seconds: Int) {
  for _ in 0..seconds * 60 { stage.advance(cue, 1.0 / 60.0) }
}

test "seekers walk out to the hills and home again, and their stand-in walks to work" {
  home = Cue { rota: Rota(), parked_at: Spot { x: 722, y: 210 } }
  var stage = Stage(home)
  play(
    edit stage,
    Cue { rota: Village().after_setting_out([:gran, :fergal]).rota, parked_at: none },
    8,
  )
  expect Villager.all.filter(who => stage.walker(who).place.y < ground.horizon) == [:gran, :fergal]
  expect stage.end.y < ground.horizon
  expect stage.walker(:nuala).place == point_at(land.doorstep(:tyrant))

  play(edit stage, home, 8)
  for who in Villager.all {
    expect stage.walker(who).place == point_at(land.spot_of(Rota(), who))
  }
}

test "nobody gets stuck behind a house or a tree" {
  var idle = Rota()
  for duty in Duty.all { idle.vacate(duty) }
  spots = Duty.all.map(land.doorstep) + Villager.all.map(who => land.spot_of(idle, who))
  places = spots.map(point_at) + [on_the_hills(-5.0), on_the_hills(5.0)]
  for from in places {
    for goal in places {
      var place = from
      for _ in 0..10 * 60 { place = walk(place, goal, walking_speed / 60.0) }
      expect place == goal
    }
  }
}

test "however many seekers there are, they keep apart on the hills, and stay on the map" {
  for count in 2..=Villager.all.size {
    seekers = Villager.all[..count]
    cue = Cue { rota: Village().after_setting_out(seekers).rota, parked_at: none }
    var stage = Stage(Cue { rota: Rota(), parked_at: none })
    play(edit stage, cue, 10)

    // The gold takes half a minute to go there and back.
    for _ in 0..32 {
      play(edit stage, cue, 1)
      across = seekers.map(who => stage.walker(who).place.x.to_int_clamped()).sorted()
      expect across[0] >= 20 and across[count - 1] <= 980
      for n in 1..count { expect across[n] - across[n - 1] >= 40 }
    }
  }
}
