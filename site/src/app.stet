import ./views/map { VillageMap }
import ./views/notebook { Notebook }
import ./views/villagers { Villagers }

view Page() {
  <div class="game light">
    <header class="masthead"><h1>"While They Chased the Rainbow"</h1></header>
    <main>
      <VillageMap/>
      <Villagers/>
      <Notebook/>
    </main>
  </div>
}
