// The last leaf, once the tale is won or lost.
import ../game
import ../rules/cast { Villager }
import ../rules/tales { wish_of }
import ../story/blurbs
import ../story/card { Card }
import ../story/duties { as_label }
import ../story/people
import ../story/promises
import ../story/words { names }
import ./cards { Cards }
import ./gold { PotOfGold }

pub view Ending() {
  <div class="leaf" tabindex="0">
    match game.fate {
      :won => <Win/>
      :broke_promise(breach) => <Loss reason={promises.why_lost(breach, game.chases.size)}/>
      :out_of_days => <Loss reason={why_out_of_days()}/>
      :unfinished => {}
    }
  </div>
}

view Win() {
  live used = game.chases.size

  <p class="kicker">"The tale is won"</p>
  <h2 role="status">{blurbs.on_winning(game.tale)}</h2>
  <p class="telling">{blurbs.ending(game.tale)}</p>
  <p class="verdict">
    "It took {@used.with_noun("rainbow", "rainbows")} and {game.telling.days_used()} days. {verdict(@used, game.tale.par)}"
  </p>
  if @used <= game.tale.par { <p><PotOfGold/>", for winning at par."</p> }
  <Cards cards={Villager.all.filter(who => game.village.rota.is_in_place(who)).map(epilogue)}/>
}

view Loss(reason: Text) {
  <h2 role="status">"The tale is lost"</h2>
  <p class="verdict">{reason}</p>
  <p class="aside">"Undo takes back the last rainbow, and reopens the tale."</p>
}

fn why_out_of_days() -> Text {
  waiting = wish_of(game.tale).people().filter(who => not game.village.rota.is_in_place(who))
  "All {game.telling.days_used()} days are gone, with {names(waiting)} still not in the right place."
}

fn verdict(used: Int, par: Int) -> Text {
  if used <= par { return "No leprechaun you know of has done better." }
  "Your cousin in Kerry claims that it can be done in {par}, and for once he isn't lying."
}

fn epilogue(who: Villager) -> Card {
  Card {
    who,
    caption: as_label(who.talent),
    headline: people.full_name(who),
    detail: people.ever_after(who),
    tone: :golden,
  }
}
