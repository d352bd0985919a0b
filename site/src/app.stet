import widgets/dialog
import ./game
import ./views/doormat { Doormat }
import ./views/map { VillageMap }
import ./views/masthead { Masthead }
import ./views/notebook { Notebook }
import ./views/villagers { Villagers }

view Page() {
  <div class="game light" on.pointerup={doormat.lay_if_in_dialog(event)}>
    <Masthead/>
    <main>
      // Another tale's villagers begin where they belong, and don't walk over from this one's.
      <VillageMap key={game.tale.name}/>
      <Villagers/>
      <Notebook/>
    </main>
    <dialog.ConfirmDialog/>
    <Doormat/>
  </div>
}
