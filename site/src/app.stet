import ./views/map { VillageMap }
import ./views/notebook { Notebook }

view Page() {
  <div class="game light">
    <header class="masthead"><h1>"While They Chased the Rainbow"</h1></header>
    <main>
      <VillageMap/>
      <Notebook/>
    </main>
  </div>
}
