import ../rules/chase { Plan, replay }
import ../rules/sight { Spot }

test "the diary doesn't promise that Quill keeps the big chair, the day before he hands it over" {
  chase = replay([
    Plan { end: Spot { x: 699, y: 313 }, spell: :shower },
    Plan { end: Spot { x: 751, y: 355 }, spell: :soak },
  ])[1]
  expect entries(chase, 4).any(entry => entry.caption == "👑 Family tyrant, left by Quill")
  expect entries(chase, 3).first_where(entry => entry.headline == "Quill digs in")?.detail
    == "It won't be handed over now, unless Quill finds a talent for something else."
}
