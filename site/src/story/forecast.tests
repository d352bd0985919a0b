import ../rules/helpers as games { a_thousand_games }
import ./diary { cards_on }
import ./helpers { duty_on, says }

test "in a thousand games, the forecast is the morning that follows, and its reasons are true" {
  for chase in a_thousand_games() {
    (cards, morning) = (forecast(chase.before, chase.seekers), chase.days[0].rota)
    expect cards.map(card => (card.caption[..], card.who))
      == cards_on(chase, 0).map(told => (told.caption[..], told.who))

    for card in cards {
      duty = duty_on(card)
      to_beat = card.who.map(holder => morning.feeling(holder, duty).willingness) else 0
      for who in Villager.all.filter(who => says(card, who.called)) {
        expect not chase.seekers.has(who) and morning.feeling(who, duty).willingness > to_beat
        expect morning.busy_hours(who) + duty.hours > who.hours
      }
    }
  }
}
