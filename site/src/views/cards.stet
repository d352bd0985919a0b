import ../story/diary { Entry }
import ./portrait { Portrait }

pub view Cards(entries: List<Entry>) {
  <ul class="entries">
    for i, entry in entries key i {
      <li class={entry.tone.name}>
        if entry.who is some(who) {
          <Portrait who={who} face={if entry.tone == :golden { :glad } else { :plain }}/>
        } else {
          <span class="portrait" aria-hidden="true">"?"</span>
        }
        <div>
          <small>{entry.caption}</small>
          <strong>{entry.headline}</strong>
          if entry.detail is some(detail) { <p>{detail}</p> }
        </div>
      </li>
    }
  </ul>
}
