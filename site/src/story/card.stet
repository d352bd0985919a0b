// What every leaf of the notebook tells its news on.
import ../rules/cast { Villager }

pub type Tone = ordinary | golden | alarming

// `who` is the villager that the card is about, if there is one.
pub data Card {
  who: Villager?,
  caption: Text,
  headline: Text,
  detail: Text? = none,
  tone: Tone = :ordinary,
}
