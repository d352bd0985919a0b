// The dialog that says how the game works.
import widgets/dialog
import ../rules/homecoming { days_to_dig_in }
import ../rules/rota { days_to_find_talent }

pub view Help(on.close) {
  <dialog.Dialog class="light help" aria-label="How it works" on.close={on.close()}>
    <h2 tabindex="-1" autofocus>"How it works"</h2>
    <p>
      "Each villager has one hidden talent. Each tale wishes some or all of them into the right place. Grant the wish with as few rainbows as you can."
    </p>
    <dl>
      <dt>"Park the rainbow"</dt>
      <dd>
        "Drag it, or use the arrow keys on the map. Everyone who stands in its light sets out. Houses and trees block the view."
      </dd>
      <dt>"Someone steps in"</dt>
      <dd>
        "An empty duty goes to the most willing person at home who is able to do it and has the hours. In a tie, it goes to the elder. If there's nobody, it's neglected."
      </dd>
      <dt>"A talent comes out"</dt>
      <dd>
        "After {days_to_find_talent} days at the right duty, a villager finds their talent, and is in the right place for as long as they hold that duty. They drop all their others, which are offered round in turn, and never have time for any other again."
      </dd>
      <dt>"Keep it shining"</dt>
      <dd>
        "On the last day, “Two more days” makes a shower a soak, or a soak a deluge, if the tale has the days left. It still counts as one rainbow."
      </dd>
      <dt>"The seekers come home"</dt>
      <dd>
        "A seeker wants back a duty that they're keen on or have found their talent in. But a stand-in keeps one that they've found their talent in, or are keen on and have had for {days_to_dig_in} days. A talent gives a claim only once it's found. A duty that neither claims, or that was neglected, is offered round like any other."
      </dd>
      <dt>"Keep the tale's terms"</dt>
      <dd>
        "A promise has to hold at setting out, on every day and after the homecoming, and the forecast only sees the first of those. Break it, or use up the days before the wish comes true, and the tale is lost."
      </dd>
      <dt>"Read the tea leaves"</dt>
      <dd>
        "They give a hint, but look only one rainbow ahead. In a tale with a promise or a limit on days, following them may cost the tale. They can't tell when it's past winning either, so if they see no rainbow, you might try Undo."
      </dd>
    </dl>
    <p>
      "Choose a face under the map to see what that villager can do, for clues to their talent, and to read their tea leaves."
    </p>
    <footer><button class="primary" on.click={on.close()}>"Close"</button></footer>
  </dialog.Dialog>
}
