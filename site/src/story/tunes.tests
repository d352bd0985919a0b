import ../rules/chase { Plan }
import ../rules/sight { Spot }
import ../rules/village { Village }

test "the tunes follow the story" {
  chase = Chase(Village(), Plan { end: Spot { x: 722, y: 210 }, spell: :shower })
  expect [0, 1, 2].map(day => on_day(chase, day)) == [setting_out, another_day, discovery]
  expect at_homecoming(chase) == quarrel
}
