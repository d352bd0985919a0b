// The leprechaun's notebook, beside the map.
import ../game
import ./days { Diary }
import ./homecoming { Homecoming }
import ./planner { Planner, SpellPicker }

pub view Notebook() {
  <aside class="notebook">
    match (game.latest, game.phase) {
      (some(chase), :away(day)) => <Diary chase={chase} today={day}/>
      (some(chase), :homecoming) => <Homecoming chase={chase}/>
      else => <Planner/>
    }
    <footer>
      if game.phase == :planning { <SpellPicker/> }
      <NextButton/>
    </footer>
  </aside>
}

table Step | label: Str {
  shine    | "Let it shine"
  skip     | "Skip ahead"
  welcome  | "Welcome them home"
  carry_on | "Carry on"
}

live next_step: Step = match game.phase {
  :planning => :shine
  :away(_) => if game.is_last_day { :welcome } else { :skip }
  :homecoming => :carry_on
}

// One button leads through the whole round, so the keyboard's focus can stay on it.
view NextButton() {
  <button
    class="next"
    class.primary={@next_step != :skip}
    disabled={@next_step == :shine and game.watchers.is_empty()}
    on.click={
      // The second half of a double click would land on the step after this one.
      if event.click_count > 1 { return }
      match @next_step {
        :shine => game.shine()
        :skip => game.skip_to_last_day()
        :welcome => game.welcome_home()
        :carry_on => game.carry_on()
      }
    }
  >
    {@next_step.label}
  </button>
}
