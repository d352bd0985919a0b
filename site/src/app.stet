import widgets/dialog
import ./views/map { VillageMap }
import ./views/masthead { Masthead }
import ./views/notebook { Notebook }
import ./views/villagers { Villagers }

view Page() {
  <div class="game light">
    <Masthead/>
    <main>
      <VillageMap/>
      <Villagers/>
      <Notebook/>
    </main>
    <dialog.ConfirmDialog/>
  </div>
}
