// Every chase so far, to read again.
import ../game
import ../story/words { names }
import ./days { Days }
import ./homecoming { Reunions }

pub view Chronicle() {
  <div class="leaf">
    if game.finished_chases.is_empty() {
      <p class="small-news">
        "Nothing has happened in Ballystill for forty years. Each rainbow will be written down here."
      </p>
    }
    for i, chase in game.finished_chases key i {
      <details name="chronicle">
        <summary>
          <span>
            <strong>"{i + 1}. {names(chase.seekers)}, for {chase.last_day()} days"</strong>
            <small>
              "In the right place: {chase.before.count_in_place()} → {chase.after.count_in_place()}"
            </small>
          </span>
        </summary>
        <div class="days">
          <Days chase={chase} up_to={chase.last_day()}/>
          <section class="day"><h3>"Home again"</h3><Reunions chase={chase}/></section>
        </div>
      </details>
    }
  </div>
}
