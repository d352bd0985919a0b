import ../rules/helpers { shower, soak }
import ../rules/village { Village }

fn spoken(cries: [Cry]) -> List<Text> { cries.map(cry => "{cry.who.called}: {cry.words}") }

test "the cries on the map follow the story" {
  chase = Chase(Village(), shower(722, 210))
  expect spoken(on_day(chase, 0)) == ["Gran: Gold!", "Nuala: I'll do it."]
  expect on_day(chase, 1).is_empty()
  expect spoken(on_day(chase, 2)) == ["Nuala: I'm good at this!"]
  expect spoken(at_homecoming(chase)) == ["Gran: That's my job!", "Nuala: It's mine now!"]
}

test "Bridie's cry is about the bakery, though she has come home to the forge" {
  chase = Chase(Village(), soak(260, 560))
  expect chase.after.rota.duties_of(:bridie) == [:smith]
  expect at_homecoming(chase) == [
    Cry { who: :bridie, words: "I don't miss it.", about: :baker },
    Cry { who: :mossie, words: "It's mine now!", about: :baker },
    Cry { who: :fergal, words: "I don't miss it.", about: :smith },
  ]
}
