import json
import test_tabs { css }
import ./helpers { heading, open_game, play_to_last_day }
import ./rules/helpers as games { shower, soak }
import ./rules/progress { Saved }

// Two of these are as long as each other, and differ only in their spell.
const saves: List<List<Plan>> = [
  [],
  [soak(730, 300)],
  [shower(730, 300)],
  [soak(730, 300), soak(260, 560)],
]

fn after_pressing(button: Str, plans: [Plan]) -> List<Plan> {
  match button {
    "Undo" => plans[..plans.size - 1]
    "Start over" => []
    else => plans + [soak(first_end.x, first_end.y)]
  }
}

test "whatever a tab has missed, a press changes only the game that it was showing" with test_tabs {
  set_time_limit(5m)
  tab = open_game()
  for shown in saves {
    for newest in saves {
      for button in ["Let it shine", "Undo", "Start over"] {
        if button != "Let it shine" and shown.is_empty() { continue }
        tab.store(:local, "ballystill", json.encode(Saved { plans: shown }))
        tab.reload()
        tab.store(:local, "ballystill", json.encode(Saved { plans: newest }), is_heard: false)
        forecast = heading(tab)
        tab.click(button)
        if button == "Start over" { tab.click("Wipe it") }

        plans = if shown == newest { after_pressing(button, shown) } else { newest }
        expect tab.stored(:local, "ballystill") == json.encode(Saved { plans })
        expect tab.texts(css(".score > :last-child"))
          == [plans.size.with_noun("rainbow", "rainbows")]
        if plans.size > newest.size {
          expect heading(tab) == forecast.replace("can see it", "set off after the gold")
        } else {
          expect tab.is_visible("Let it shine")
        }
      }
    }
  }
}

test "whatever a tab has missed, two more days go only to the rainbow that it was showing"
    with test_tabs {
  set_time_limit(120s)
  tab = open_game()
  for newest in saves {
    tab.store(:local, "ballystill", none)
    play_to_last_day(tab, shower(730, 300))
    tab.store(:local, "ballystill", json.encode(Saved { plans: newest }), is_heard: false)
    tab.click("Two more days")

    is_up_to_date = newest == [shower(730, 300)]
    plans: List<Plan> = if is_up_to_date { [soak(730, 300)] } else { newest }
    expect tab.stored(:local, "ballystill") == json.encode(Saved { plans })
    expect tab.texts(css(".next")) == [if is_up_to_date { "Skip ahead" } else { "Let it shine" }]
  }
}
