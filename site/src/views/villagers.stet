// The row of villagers under the map, and the page about each one.
import widgets/dialog
import ../game
import ../paint/figures { face_of }
import ../rules/cast { Duty, Feeling, Villager, is_capable }
import ../rules/lures { Lure }
import ../rules/rota { Rota }
import ../story/duties { as_label, in_a_sentence }
import ../story/people
import ../story/standings { badges, standing }
import ../story/tea_leaves
import ./portrait { Portrait }

pub view Villagers() {
  var opened: Villager? = none
  live now = game.village.rota

  // On a phone the faces are far below the map, and the focus brings it back into view.
  fn show(lure: Lure) {
    game.line_up(lure)
    @opened = none
    Window.focus("scene")
  }

  <ul class="villagers" aria-label="The villagers">
    for who in Villager.all {
      is_away = @now.away.has(who)
      is_watching = game.watchers.has(who)
      <li>
        <button
          class="plain"
          class.away={is_away}
          class.watching={is_watching}
          class.in-place={@now.is_in_place(who)}
          aria-label="{who.called}, {standing(@now, who)}"
          on.click={@opened = who}
        >
          <Portrait
            who={who}
            face={if is_away or is_watching { :greedy } else { face_of(@now, who) }}
          />
          <strong>{who.called}</strong>
          <small>{badges(@now, who)}</small>
        </button>
      </li>
    }
  </ul>
  if @opened is some(who) {
    <Dossier now={@now} who={who} on.close={@opened = none} on.show={show(value)}/>
  }
}

view Dossier(now: Rota, who: Villager, on.close, on.show: Lure) {
  <dialog.Dialog class="light dossier" aria-label={people.full_name(who)} on.close={on.close()}>
    <header>
      <Portrait who={who} face={face_of(now, who)}/>
      <div>
        <h2>{people.full_name(who)}</h2>
        <p class="aside standing">"Aged {who.age}, {standing(now, who)}"</p>
      </div>
    </header>
    <p class="sketch">{people.sketch(who)}</p>
    <WorkingDay now={now} who={who}/>
    <Abilities now={now} who={who}/>
    <footer>
      if game.phase == :planning and not now.is_in_place(who) {
        <TeaLeaves who={who} on.show={on.show(value)}/>
      }
      <button class="primary" autofocus on.click={on.close()}>"Close"</button>
    </footer>
  </dialog.Dialog>
}

view WorkingDay(now: Rota, who: Villager) {
  live busy = now.busy_hours(who)

  if now.awakened.has(who) {
    <h3>"Has no time now for anything but being {in_a_sentence(who.talent)}"</h3>
  } else {
    <h3>"Has {who.hours - @busy} of {who.hours} hours to spare"</h3>
    <div class="hours" aria-hidden="true">
      for hour in 0..who.hours { <span class.busy={hour < @busy}></span> }
    </div>
  }
}

view Abilities(now: Rota, who: Villager) {
  live abilities = Duty.all
    .filter(duty => is_capable(who, duty))
    .sorted_by(duty => -now.feeling(who, duty).willingness)

  <h3>"Is able to be"</h3>
  <ul class="abilities">
    for duty in @abilities {
      feeling = now.feeling(who, duty)
      <li class.held={now.holder(duty) == who}>
        <span>{as_label(duty)} <small>" {duty.hours} hours"</small></span>
        <span class="feeling">{feeling.words} <Hearts feeling={feeling}/></span>
      </li>
    }
  </ul>
}

view Hearts(feeling: Feeling) {
  <span class="hearts" aria-hidden="true">
    {"♥".repeat(feeling.willingness)}
    <span>{"♥".repeat(Feeling.devoted.willingness - feeling.willingness)}</span>
  </span>
}

view TeaLeaves(who: Villager, on.show: Lure) {
  var is_read = false
  live reading = if @is_read { some(tea_leaves.read(game.telling, who)) } else { none }

  <p class="reading" role="status">
    if @reading is some(reading) { {reading.words} }
  </p>
  if @reading?.lure is some(lure) {
    <button class="show-me" on.click={on.show(lure)}>"Show me"</button>
  }
  <button aria-expanded={@is_read} on.click={@is_read = not @is_read}>
    "Read the tea leaves for a hint"
  </button>
}
