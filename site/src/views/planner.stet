// The leaf of the notebook on which a rainbow is planned.
import ../game
import ../rules/chase { Spell }
import ../story/blurbs
import ../story/forecast { forecast }
import ../story/words { names }
import ./breach { Warning }
import ./cards { Cards }

pub view Planner() {
  live cards = forecast(game.village, game.watchers)

  <div class="leaf">
    if game.chases.is_empty() { <Welcome/> }
    <h2 role="status">
      if game.watchers.is_empty() {
        "Nobody can see it from here"
      } else {
        "{names(game.watchers)} can see it"
      }
    </h2>
    <Warning/>
    if game.watchers.is_empty() {
      <p class="aside">
        "Tow it until its light falls at someone's feet. Houses and trees get in the way."
      </p>
    } else if @cards.is_empty() {
      <p class="aside">"No duty would be left behind, so nobody would step in."</p>
    } else {
      <p class="aside">"On the first morning, this is who would step in."</p>
      <Cards cards={@cards}/>
    }
  </div>
}

// This opens the notebook, until the tale's first rainbow has shone.
view Welcome() {
  <p class="welcome">
    {blurbs.opening(game.tale)}
    if game.tale == :ballystill {
      " "
      <b>"Drag your rainbow"</b>
      " to lure someone off after the gold. Whoever fills their place may find a talent for it."
    }
  </p>
}

table advice(spell: Spell) -> Str {
  :shower => "Just long enough to find a talent. Nobody digs in."
  :soak   => "One talent can lead to a second, but the keen dig in."
  :deluge => "Talents can follow three in a row, but the keen dig in."
}

pub view SpellPicker() {
  <div class="spells" role="group" aria-label="How long the rainbow lasts">
    for spell in Spell.all {
      <button
        aria-label="{spell.title}, {spell.days} days"
        aria-pressed={game.spell == spell}
        disabled={not game.terms.have_time_for(spell)}
        on.click={game.choose_spell(spell)}
      >
        {spell.title} <small>"{spell.days} days"</small>
      </button>
    }
  </div>
  <p class="aside">{advice(game.spell)}</p>
}
