// The first morning, as the leprechaun foresees it. Talents can't be foreseen.
import ../rules/cast { Villager }
import ../rules/village { Village }
import ./card { Card }
import ./news { handovers }

pub fn forecast(village: Village, seekers: [Villager]) -> List<Card> {
  morning = village.after_setting_out(seekers).rota
  handovers(village.rota, morning).map(handover => Card {
    who: handover.to,
    caption: handover.caption(),
    headline: if handover.to is some(who) {
      "{who.called} ({morning.feeling(who, handover.duty).words})"
    } else {
      "Neglected"
    },
    detail: handover.reason(),
    tone: if handover.to is none { :alarming } else { :ordinary },
  })
}
