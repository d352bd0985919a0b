// The leprechaun's notebook, beside the map.
import widgets/tabs
import ../game
import ./book { OpenTale }
import ./chronicle { Chronicle }
import ./days { Diary }
import ./ending { Ending }
import ./homecoming { Homecoming }
import ./planner { Planner, SpellPicker }
import ./roster { Roster }

table Section | title: Str {
  rainbow     | "Rainbow"
  duties      | "Duties"
  chronicle   | "Chronicle"
}

pub view Notebook() {
  var section = Section.rainbow

  task turn_to_the_opening {
    restart on game.tale

    @section = :rainbow
  }

  <aside class="notebook">
    <OpenTale/>
    <tabs.Tabs
      id="notebook"
      aria-label="Notebook"
      items={Section.all}
      selected={@section}
      on.select={@section = value}
    >
      view label(item) { {item.title} }
    </tabs.Tabs>
    <tabs.Panel id="notebook">
      match @section {
        :rainbow => <ThisRainbow/>
        :duties => <Roster/>
        :chronicle => <Chronicle/>
      }
    </tabs.Panel>
    <footer>
      if game.phase == :planning { <SpellPicker/> }
      <div class="steps">
        if @could_last_longer { <MoreDaysButton on.step={@section = :rainbow}/> }
        <NextButton on.step={@section = :rainbow}/>
      </div>
    </footer>
  </aside>
}

view ThisRainbow() {
  match (game.latest, game.phase) {
    (some(chase), :away(day)) => <Diary chase={chase} today={day}/>
    (some(chase), :homecoming) => <Homecoming chase={chase}/>
    (_, :ended) => <Ending/>
    else => <Planner/>
  }
}

table Step   | label: Str {
  shine      | "Let it shine"
  skip       | "Skip ahead"
  welcome    | "Welcome them home"
  carry_on   | "Carry on"
  play_again | "Play again"
  try_again  | "Try again"
}

live next_step: Step = match game.phase {
  :planning => :shine
  :away(_) => if game.is_last_day { :welcome } else { :skip }
  :homecoming => :carry_on
  :ended => if game.fate == :won { :play_again } else { :try_again }
}

// One button leads through the whole round, so the keyboard's focus can stay on it.
view NextButton(on.step) {
  <button
    id="next"
    class="next"
    class.primary={@next_step != :skip}
    disabled={@next_step == :shine and game.watchers.is_empty()}
    on.click={
      // The second half of a double click would land on the step after this one.
      if event.click_count > 1 { return }
      on.step()
      match @next_step {
        :shine => game.shine()
        :skip => game.skip_to_last_day()
        :welcome => game.welcome_home()
        :carry_on => game.carry_on()
        :play_again | :try_again => game.start_over()
      }
    }
  >
    {@next_step.label}
  </button>
}

live could_last_longer = game.is_last_day and game.telling.plans.last()?.spell.longer() is not none

view MoreDaysButton(on.step) {
  <button
    class="more-days"
    disabled={game.telling.plans_kept_shining() is none}
    on.click={
      // This button appears under the second half of a double click on Skip ahead.
      if event.click_count > 1 { return }
      on.step()
      Window.focus("next")
      game.keep_shining()
    }
  >
    "Two more days"
  </button>
}
