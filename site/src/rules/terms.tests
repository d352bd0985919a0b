import ./helpers { shower }
import ./tales { terms_of }

test "a promise can be broken at setting out, by neglect or by going" {
  expect terms_of(:bread_and_iron).first_breach(Chase(Village(), shower(440, 410)))
    == Breach { when: :day(0), lapse: :neglected([:baker]) }
  expect terms_of(:bad_knee).first_breach(Chase(Village(), shower(290, 590)))
    == Breach { when: :day(0), lapse: :set_out(:fergal) }
}

test "neglect of another duty breaks no promise" {
  chase = Chase(Village(), shower(260, 560))
  expect chase.days[0].rota.holder(:smith) is none
  expect terms_of(:wedding).first_breach(chase) is none
}

test "a promise that holds until the last day can be broken by the homecoming" {
  chase = Chase {
    ..Chase(Village(), shower(722, 210)),
    after: Chase(Village(), shower(440, 410)).days[0],
  }

  expect terms_of(:bread_and_iron).first_breach(chase)
    == Breach { when: :after_homecoming, lapse: :neglected([:baker]) }
}

test "a spell fits if it's no longer than the days left" {
  expect [0, 2, 4, 6].map(days => Spell.all.count(spell => Terms { days }.have_time_for(spell)))
    == [0, 1, 2, 3]
  expect Terms {}.have_time_for(:deluge)
}
