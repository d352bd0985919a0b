import ../rules/helpers { shower }
import ../rules/village { Village }

test "the tunes follow the story" {
  chase = Chase(Village(), shower(722, 210))
  expect [0, 1, 2].map(day => on_day(chase, day)) == [setting_out, another_day, discovery]
  expect at_homecoming(chase) == quarrel
}
