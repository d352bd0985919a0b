// Each tale is saved in a slot of its own, so nothing that befalls one save can touch another.
import storage
import ./rules/progress { Change, Saved }
import ./rules/tales { Tale }

// The six slots are spelled out, since a slot needs a `live` line to itself, and can't be put in a
// list or returned. So reading and saving each have to choose one, and check refuses either match
// if it leaves out a tale. `on.hear` is told which tale another tab has saved.
pub helper shelf_of_saves(on.hear: Tale) {
  live ballystill = storage.slot("ballystill", Saved {}, on.outside_change: on.hear(:ballystill))

  live bread_and_iron =
    storage.slot("bread_and_iron", Saved {}, on.outside_change: on.hear(:bread_and_iron))

  live fair = storage.slot("fair", Saved {}, on.outside_change: on.hear(:fair))
  live bad_knee = storage.slot("bad_knee", Saved {}, on.outside_change: on.hear(:bad_knee))
  live wedding = storage.slot("wedding", Saved {}, on.outside_change: on.hear(:wedding))
  live topsy_turvy = storage.slot("topsy_turvy", Saved {}, on.outside_change: on.hear(:topsy_turvy))

  pub fn saved(tale: Tale) -> Saved {
    match tale {
      :ballystill => @ballystill.value
      :bread_and_iron => @bread_and_iron.value
      :fair => @fair.value
      :bad_knee => @bad_knee.value
      :wedding => @wedding.value
      :topsy_turvy => @topsy_turvy.value
    }
  }

  // Returns false if this tab had missed a save of the tale, which it has now caught up with.
  pub fn save(change: Change) -> Bool {
    match change.tale {
      :ballystill => @ballystill.change(it => it.apply(change))
      :bread_and_iron => @bread_and_iron.change(it => it.apply(change))
      :fair => @fair.change(it => it.apply(change))
      :bad_knee => @bad_knee.change(it => it.apply(change))
      :wedding => @wedding.change(it => it.apply(change))
      :topsy_turvy => @topsy_turvy.change(it => it.apply(change))
    }
  }
}
