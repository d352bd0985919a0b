// Each tale is saved in a slot of its own, so nothing that befalls one save can touch another.
import json { Json }
import storage
import ./game { hear_of }
import ./rules/chase { Plan }
import ./rules/tales { Tale }

// Only the plans are saved. The village is played again from them, so no save can break a rule.
pub data Saved { plans: List<Plan> = [] }
pub Saved is Json

live ballystill = storage.slot("ballystill", Saved {}, on.outside_change: hear_of(:ballystill))

live bread_and_iron =
  storage.slot("bread_and_iron", Saved {}, on.outside_change: hear_of(:bread_and_iron))

live fair = storage.slot("fair", Saved {}, on.outside_change: hear_of(:fair))
live bad_knee = storage.slot("bad_knee", Saved {}, on.outside_change: hear_of(:bad_knee))
live wedding = storage.slot("wedding", Saved {}, on.outside_change: hear_of(:wedding))
live topsy_turvy = storage.slot("topsy_turvy", Saved {}, on.outside_change: hear_of(:topsy_turvy))

pub fn saved(tale: Tale) -> Saved {
  match tale {
    :ballystill => @ballystill.value
    :bread_and_iron => @bread_and_iron.value
    :fair => @fair.value
    :bad_knee => @bad_knee.value
    :wedding => @wedding.value
    :topsy_turvy => @topsy_turvy.value
  }
}

pub fn save(tale: Tale, plans: [Plan]) -> Bool {
  match tale {
    :ballystill => save_in(@ballystill, plans)
    :bread_and_iron => save_in(@bread_and_iron, plans)
    :fair => save_in(@fair, plans)
    :bad_knee => save_in(@bad_knee, plans)
    :wedding => save_in(@wedding, plans)
    :topsy_turvy => save_in(@topsy_turvy, plans)
  }
}

// A tab that was asleep may have missed another's save. A press there is meant for a game that has
// gone, so it saves nothing, and the tab catches up.
fn save_in(slot: storage.slot<Saved>, plans: [Plan]) -> Bool {
  shown = copy slot.value.plans
  slot.change(it => {
    if it.plans != shown { return false }
    it.plans = plans
    true
  })
}
