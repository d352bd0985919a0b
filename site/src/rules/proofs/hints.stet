// Why only a duty's holder, and those who would be offered it first, are in someone's way.
part of hints

proof fn only_those_ahead_matter(rota: Rota, who: Villager, people: [Villager], gone: [Villager]) {
  spec duty = who.talent

  require rota.could_take(who, duty)
  require every other: Villager {
    people.has(other)
      == (rota.holder(duty) == other
        or (rota.could_take(other, duty) and rota.outranks(other, who, duty)))
  }

  claim hangs_on(people, gone, rota.without(gone), who)

  if gone.has(who) { return }
  left = rota.without(gone)
  prove every other: Villager {
    left.could_take(other, duty) == (rota.could_take(other, duty) and not gone.has(other))
  }

  prove every other: Villager {
    left.outranks(other, who, duty) == rota.outranks(other, who, duty)
  }

  prove every other: Villager {
    other == who or left.outranks(other, who, duty) or left.outranks(who, other, duty)
  }

  prove (left.successor(duty) == who) == every other: Villager {
    not (left.could_take(other, duty) and left.outranks(other, who, duty))
  }
}
