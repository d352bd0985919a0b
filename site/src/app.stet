import ./views/map { VillageMap }
import ./views/planner { Planner }

view Page() {
  <div class="game light">
    <header class="masthead"><h1>"While They Chased the Rainbow"</h1></header>
    <main>
      <VillageMap/>
      <aside class="notebook"><Planner/></aside>
    </main>
  </div>
}
