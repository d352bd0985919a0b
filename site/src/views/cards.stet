import ../story/card { Card, Tone }
import ./portrait { Portrait }

// Selectors for the markup below. In the diary, the golden cards are the talents.
pub const golden_card = ".{Tone.golden.name}"
pub const last_card = "li:last-child"

pub view Cards(cards: List<Card>) {
  <ul class="entries">
    for i, card in cards key i {
      <li class={card.tone.name}>
        if card.who is some(who) {
          <Portrait who={who} face={if card.tone == :golden { :glad } else { :plain }}/>
        } else {
          <span class="portrait" aria-hidden="true">"?"</span>
        }
        <div>
          <small>{card.caption}</small>
          <strong>{card.headline}</strong>
          if card.detail is some(detail) { <p>{detail}</p> }
        </div>
      </li>
    }
  </ul>
}
