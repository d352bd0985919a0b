import ../rules/chase { Spell, luring }
import ../rules/helpers as games { a_thousand_games, drawn_game, replay, shower, soak }
import ./helpers { duty_on, says }

test "the diary doesn't promise that Quill keeps the big chair, the day before he hands it over" {
  chase = replay([shower(699, 313), soak(751, 355)])[1]
  expect cards_on(chase, 4).any(card => card.caption == "👑 Family tyrant, left by Quill")
  expect cards_on(chase, 3).first_where(card => card.headline == "Quill digs in")?.detail
    == "It won't be handed over now, unless Quill finds a talent for something else."
}

// Reads a card as a player would, and says whether the village bears it out.
fn is_true(card: Card, chase: Chase, day: Int) -> Bool {
  duty = duty_on(card)
  (today, at_last) = (chase.days[day].rota, chase.after.rota)
  who = card.who else return card.headline == "Neglected" and today.holder(duty) is none
  if today.holder(duty) != who { return false }

  match card.headline.strip_prefix("{who.called} ") else "" {
    "steps in" => true
    "finds a talent!" => duty == who.talent and at_last.is_in_place(who)
    "digs in" => at_last.holder(duty) == who
      or (says(card, "unless {who.called} finds a talent") and at_last.is_in_place(who))
    news => news == "is no born {duty.title.lower_ascii()}" and duty != who.talent
  }
}

test "in a thousand games, every card in the diary is true, and what it promises comes true" {
  for chase in a_thousand_games() {
    for day in 0..=chase.last_day() {
      expect cards_on(chase, day).filter(card => not is_true(card, chase, day)) == []
    }
  }
}

test "in a thousand games, a quiet morning says that no duty is empty only if none is" {
  for chase in a_thousand_games().filter(chase => cards_on(chase, 0).is_empty()) {
    is_any_empty = Duty.all.any(duty => chase.days[0].rota.holder(duty) is none)
    expect not (is_any_empty and small_news(chase, 0).contains("empty"))
    expect chase.seekers.all(who => chase.before.rota.duties_of(who).is_empty())
  }
}

// What's written under a day's heading.
fn page_of(chase: Chase, day: Int) -> (List<Card>, Text) {
  (cards_on(chase, day), small_news(chase, day))
}

test "in any game, two more days change no word of the days before them" (seed: u32) {
  for chase in drawn_game(seed).filter(chase => chase.last_day() < 6) {
    spell = if chase.last_day() == 2 { Spell.soak } else { Spell.deluge }
    longer = luring(chase.before, chase.seekers, spell)
    for day in 0..=chase.last_day() { expect page_of(longer, day) == page_of(chase, day) }
  }
}
