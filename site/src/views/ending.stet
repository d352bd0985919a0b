// The last leaf, once the tale is won or lost.
import ../game
import ../story/blurbs
import ../story/promises
import ../story/verdicts
import ./cards { Cards }
import ./gold { PotOfGold }

pub view Ending() {
  <div class="leaf" tabindex="0">
    match game.fate {
      :won => <Win/>
      :broke_promise(breach) => <Loss reason={promises.why_lost(breach, game.chases.size)}/>
      :out_of_days => <Loss reason={verdicts.why_out_of_days(game.telling)}/>
      :unfinished => {}
    }
  </div>
}

view Win() {
  <p class="kicker">"The tale is won"</p>
  <h2 role="status">{blurbs.on_winning(game.tale)}</h2>
  <p class="telling">{blurbs.ending(game.tale)}</p>
  <p class="verdict">{verdicts.on_win(game.telling)}</p>
  if game.chases.size <= game.tale.par { <p><PotOfGold/>", for winning at par."</p> }
  <Cards cards={verdicts.epilogues(game.telling)}/>
}

view Loss(reason: Text) {
  <h2 role="status">"The tale is lost"</h2>
  <p class="verdict">{reason}</p>
  <p class="aside">"Undo takes back the last rainbow, and reopens the tale."</p>
}
