import ./game
import ./map { VillageMap }
import ./story/words { names }

view Page() {
  <div class="game light">
    <header class="masthead"><h1>"While They Chased the Rainbow"</h1></header>
    <main>
      <VillageMap/>
      <aside class="notebook">
        <h2 role="status">
          if game.watchers.is_empty() {
            "Nobody can see it from here"
          } else {
            "{names(game.watchers)} can see it"
          }
        </h2>
      </aside>
    </main>
  </div>
}
