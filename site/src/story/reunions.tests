import ../rules/cast { first_feeling }
import ../rules/helpers { a_thousand_games }

test "in a thousand games, a homecoming's words say who wants each duty, and who ends up with it" {
  for chase in a_thousand_games() {
    for exchange in exchanges(chase) {
      (duty, holder) = (exchange.duty, chase.after.rota.holder(exchange.duty))
      seeker = chase.before.rota.holder(duty) else panic("nobody left that duty")
      is_wanted = first_feeling(seeker, duty) == :keen
        or (duty == seeker.talent and chase.before.rota.awakened.has(seeker))
      wish = if is_wanted { "wants it back" } else { "doesn't miss it" }
      expect exchange.headline.starts_with("{seeker.called} {wish}")

      if exchange.headline.ends_with("gives way") { expect holder == seeker }
      if exchange.headline.ends_with("hand it over")
          or exchange.headline.ends_with("part with it") {
        expect holder is some(who) and who != seeker and exchange.headline.contains(who.called)
      }

      expect Villager.all.first_where(who => exchange.upshot.contains(who.called)) == holder
      expect exchange.upshot.contains("neglected") == (holder is none)
    }
  }
}
