import ../rules/chase { Plan }
import ../rules/sight { Spot }
import ../rules/village { Village }

fn spoken(cries: [Cry]) -> List<Text> { cries.map(cry => "{cry.who.called}: {cry.words}") }

test "the cries on the map follow the story" {
  chase = Chase(Village(), Plan { end: Spot { x: 722, y: 210 }, spell: :shower })
  expect spoken(on_day(chase, 0)) == ["Gran: Gold!", "Nuala: I'll do it."]
  expect on_day(chase, 1).is_empty()
  expect spoken(on_day(chase, 2)) == ["Nuala: I'm good at this!"]
  expect spoken(at_homecoming(chase)) == ["Gran: That's my job!", "Nuala: It's mine now!"]
}

test "Bridie's cry is about the bakery, though she has come home to the forge" {
  chase = Chase(Village(), Plan { end: Spot { x: 260, y: 560 }, spell: :soak })
  expect chase.after.rota.duties_of(:bridie) == [:smith]
  expect at_homecoming(chase) == [
    Cry { who: :bridie, words: "I don't miss it.", about: :baker },
    Cry { who: :mossie, words: "It's mine now!", about: :baker },
    Cry { who: :fergal, words: "I don't miss it.", about: :smith },
  ]
}
