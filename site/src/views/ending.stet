// The last leaf, once everyone is in the right place.
import ../game
import ../rules/cast { Villager }
import ../rules/chase { fewest_known }
import ../story/diary { Entry }
import ../story/duties { as_label }
import ../story/people
import ./cards { Cards }

pub view Ending() {
  live used = game.chases.size

  <div class="leaf" tabindex="0">
    <h2 role="status">"Ballystill is unstuck"</h2>
    <p class="verdict">
      "It took {@used.with_noun("rainbow", "rainbows")} and {game.chases.sum(chase => chase.last_day())} days. {verdict(@used)}"
    </p>
    <Cards entries={Villager.all.map(epilogue)}/>
  </div>
}

fn verdict(used: Int) -> Text {
  if used <= fewest_known { return "No leprechaun you know of has done better." }
  "Your cousin in Kerry claims that it can be done in {fewest_known}, and for once he isn't lying."
}

fn epilogue(who: Villager) -> Entry {
  Entry {
    who,
    caption: as_label(who.talent),
    headline: people.full_name(who),
    detail: people.ever_after(who),
    tone: :golden,
  }
}
