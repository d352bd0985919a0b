import ./helpers { drawn_plans, old_save, shower, win_at_par }

test "a save from before the tales is Ballystill's, and counts as a best if it's won" {
  saved = json.decode<Saved>(old_save)
  expect saved.fewest_rainbows(:ballystill, true) == 3
}

test "a best that was written in by hand counts only if it wins that tale" {
  expect Saved { best: [shower(290, 590)] }.fewest_rainbows(:bread_and_iron, true) is none
  expect Saved { best: win_at_par(:ballystill) }.fewest_rainbows(:fair, true) is none
  expect Saved { best: win_at_par(:ballystill) }.fewest_rainbows(:bad_knee, true) is none
  expect Saved { best: win_at_par(:bad_knee) }.fewest_rainbows(:bad_knee, true) == 4
}

// A press puts other plans in place of the saved ones. Its tab may be behind, or showing a chase.
data Press { seed: u32, is_behind: Bool, are_home: Bool }

test "through any presses, the best is the fewest rainbows of any win whose seekers came home" (
  tale: Tale,
  presses: List<Press>,
) {
  var saved = Saved {}, wins = List<Int>()
  for press in presses {
    before = copy saved
    from = if press.is_behind { saved.plans + [shower(50, 180)] } else { saved.plans }
    to = Telling(tale, drawn_plans(tale, press.seed)).plans
    expect saved.apply(Change { tale, from, are_home: press.are_home, to }) == not press.is_behind
    if press.is_behind {
      expect saved == before
    } else if press.are_home and Telling(tale, before.plans).fate() == :won {
      wins.push(before.plans.size)
    }

    expect saved.fewest_rainbows(tale, false) == wins.min()
  }
}
