// Each tale is saved in a slot of its own, so nothing that befalls one save can touch another.
import storage
import ./game { hear_of }
import ./rules/progress { Change, Saved }
import ./rules/tales { Tale }

live ballystill = storage.slot("ballystill", Saved {}, on.outside_change: hear_of(:ballystill))

live bread_and_iron =
  storage.slot("bread_and_iron", Saved {}, on.outside_change: hear_of(:bread_and_iron))

live fair = storage.slot("fair", Saved {}, on.outside_change: hear_of(:fair))
live bad_knee = storage.slot("bad_knee", Saved {}, on.outside_change: hear_of(:bad_knee))
live wedding = storage.slot("wedding", Saved {}, on.outside_change: hear_of(:wedding))
live topsy_turvy = storage.slot("topsy_turvy", Saved {}, on.outside_change: hear_of(:topsy_turvy))

pub fn saved(tale: Tale) -> Saved {
  match tale {
    :ballystill => @ballystill.value
    :bread_and_iron => @bread_and_iron.value
    :fair => @fair.value
    :bad_knee => @bad_knee.value
    :wedding => @wedding.value
    :topsy_turvy => @topsy_turvy.value
  }
}

// Returns false if this tab had missed a save of the tale, which it has now caught up with.
pub fn save(change: Change) -> Bool {
  match change.tale {
    :ballystill => @ballystill.change(it => it.apply(change))
    :bread_and_iron => @bread_and_iron.change(it => it.apply(change))
    :fair => @fair.change(it => it.apply(change))
    :bad_knee => @bad_knee.change(it => it.apply(change))
    :wedding => @wedding.change(it => it.apply(change))
    :topsy_turvy => @topsy_turvy.change(it => it.apply(change))
  }
}
