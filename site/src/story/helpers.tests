// Reads a card as a player would.
import ../rules/cast { Duty }
import ./card { Card }

pub fn duty_on(card: Card) -> Duty {
  Duty.all.first_where(duty => card.caption.contains(duty.title)) else panic("it names no duty")
}

pub fn says(card: Card, words: Str) -> Bool {
  card.detail is some(detail) and detail.contains(words)
}
