import ../rules/cast { Villager }

pub fn listed(parts: [Text]) -> Text {
  last = parts.last() else return ""
  if parts.size == 1 { last } else { "{parts[..parts.size - 1].join(", ")} and {last}" }
}

pub fn names(people: [Villager]) -> Text { listed(people.map(who => "{who.called}")) }

expect names([:gran]) == "Gran"
expect names([:gran, :tom]) == "Gran and Tom"
expect names([:gran, :tom, :oona]) == "Gran, Tom and Oona"
