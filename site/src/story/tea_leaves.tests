import ../rules/cast { first_feeling }
import ../rules/chase { Chase, Plan, Spell, who_can_see }
import ../rules/helpers {
  deluge, drawn_plans, drawn_village, shower, soak, village_after, win_at_par,
}
import ../rules/lures { parking_spot }
import ../rules/rota { Rota }
import ../rules/sight { Spot }
import ../rules/tales { Tale }

const may_cost_the_tale =
  "The leaves look only one rainbow ahead, and following them may cost the tale."

const may_be_past_winning = "The tale may be past winning, so you might try Undo."

fn read_in(tale: Tale, plans: [Plan], who: Villager) -> Reading { read(Telling(tale, plans), who) }

// The words of a reading in Ballystill, which has no terms.
fn reading(plans: [Plan], who: Villager) -> Text { read_in(:ballystill, plans, who).words }

// The same for any village, even one that no telling leads to.
fn reading_of(village: Village, who: Villager) -> Text {
  in_words(hint_for(village, Terms {}, who), village, Terms {}, who)
}

// Reads the words as a player would: these are the names that come straight after "lure".
fn told_to_lure(words: Str) -> List<Villager> {
  (_, some(rest)) = words.replace("Lure", "lure").cut_text("lure") else return []
  var named = List<Villager>()
  for word in rest.replace(",", "").words() {
    if word is "just" | "and" { continue }
    named.push(Villager.all.first_where(who => who.called == word) else break)
  }

  named
}

fn spell_in(words: Str) -> Spell? { Spell.all.first_where(spell => words.contains(spell.name)) }

// Tows the rainbow all over the meadow, in long steps and then to every spot that there is.
fn spot_seen_by(village: Village, seekers: [Villager]) -> Spot? {
  for step in [13, 3, 1] {
    for x in 20..=980 by step {
      for y in 150..=645 by step {
        if who_can_see(village, Spot { x, y }) == seekers { return Spot { x, y } }
      }
    }
  }

  none
}

// Whether just these people see the whole square that's 10 units wide, from its top left corner.
fn is_square_seen_by(village: Village, seekers: [Villager], corner: Spot) -> Bool {
  for n in 0..100 {
    spot = Spot { x: corner.x + n % 10, y: corner.y + n / 10 }
    if who_can_see(village, spot) != seekers { return false }
  }

  true
}

fn has_a_square(village: Village, seekers: [Villager]) -> Bool {
  for step in [13, 3, 1] {
    for x in 20..=971 by step {
      for y in 150..=636 by step {
        if is_square_seen_by(village, seekers, Spot { x, y }) { return true }
      }
    }
  }

  false
}

fn after_following(village: Village, words: Str) -> Rota {
  end = spot_seen_by(village, told_to_lure(words))
    else panic("no spot is seen by just those people")
  spell = spell_in(words) else panic("the reading names no spell")
  Chase(village, Plan { end, spell }).after.rota
}

fn spare_hours(rota: Rota, who: Villager) -> Int {
  who.hours - rota.duties_of(who).sum(duty => duty.hours)
}

// Shines a rainbow on a new game, and checks that it lures just those whom the reading named.
fn follow(words: Str, rainbow: Plan) -> Rota {
  chase = Chase(Village(), rainbow)
  expect chase.seekers == told_to_lure(words)
  chase.after.rota
}

test "Quill's reading leads to the fiddle" {
  words = reading([], :quill)
  expect words
    == "Quill is a born fiddler. One rainbow would do it: lure just Gran and Declan, for a deluge."
  expect follow(words, deluge(730, 300)).is_in_place(:quill)
}

test "Fergal's reading leads to the school" {
  words = reading([], :fergal)
  expect words
    == "Fergal is a born teacher. One rainbow would do it: lure just Gran, Tom and Quill, for a shower."
  expect follow(words, shower(728, 334)).is_in_place(:fergal)
}

test "Mossie's reading leads to the pub, though he hasn't the hours for it yet" {
  words = reading([], :mossie)
  expect words
    == "Mossie is a born publican. One rainbow would do it: lure just Declan, for a shower."
  expect follow(words, shower(826, 440)).is_in_place(:mossie)
}

// Gran, Tom, Mossie and Nuala would do as well, but only a sliver of meadow is seen by just them.
test "of two rainbows that are as good, a reading names the one with more room to park" {
  words = reading([], :declan)
  expect told_to_lure(words) == [:gran, :tom, :bridie, :nuala] and spell_in(words) == :shower
}

// Only 29 spots are seen by just Gran, Tadhg and Mossie, and on a phone they come to one pixel.
test "Tadhg's reading doesn't send the player after a sliver of meadow" {
  plans = [
    shower(699, 313), shower(306, 403), shower(686, 339),
    shower(873, 466), soak(553, 444),
  ]
  seekers = told_to_lure(reading(plans, :tadhg))
  expect seekers.is_empty() or has_a_square(village_after(plans), seekers)
}

test "Gran's reading is a first step, which frees her whole day" {
  words = reading([], :gran)
  expect words
    == "Gran is a born shepherd. That takes 5 hours, with 4 to spare. As a first step, lure just Gran, for a shower."
  expect spare_hours(follow(words, shower(714, 192)), :gran) == 8
}

test "Gran isn't sent away when she'd only be tyrant again" {
  words = reading([shower(299, 489)], :gran)
  expect told_to_lure(words).is_empty()
  expect words
    == "Gran is a born shepherd. The leaves see no single rainbow that would do it yet. It takes 5 hours, and being family tyrant leaves 4 to spare. Lure nobody for Gran's sake just now."
}

test "a reading lists every duty that takes up the hours" {
  words = reading([soak(338, 486)], :gran)
  expect words.contains("5 hours, and being peacemaker and family tyrant leaves 1 to spare.")
}

test "a first step may bring the duty itself, with no hours left over" {
  plans = [shower(847, 320)]
  words = reading(plans, :gran)
  expect words.contains("first step")
  after = after_following(village_after(plans), words)
  expect after.holder(:shepherd) == :gran and not after.is_in_place(:gran)
  expect spare_hours(after, :gran) < 5
}

test "when no rainbow would do it, a reading says who is in the way" {
  expect reading([shower(299, 489)], :nuala)
    == "Nuala is a born family tyrant. The leaves see no single rainbow that would do it yet. The way is blocked by Gran and Bridie. Lure nobody for Nuala's sake just now."
}

test "someone who holds their duty only has to stay at home" {
  expect reading([soak(730, 300)], :quill)
    == "Quill is a born fiddler. It only needs two days to show, so park any rainbow out of Quill's sight."
}

type Rainbows = Int where 0 <= it <= 8

test "in any game, there's room to park where just those whom a reading names see it" (
  seed: u32,
  rainbows: Rainbows,
) {
  set_time_limit(5m)
  village = drawn_village(seed, rainbows)
  for who in Villager.all {
    seekers = told_to_lure(reading_of(village, who))
    if not seekers.is_empty() { expect has_a_square(village, seekers) }
  }
}

test "in any game, what a reading promises comes true for a player who follows it" (
  seed: u32,
  rainbows: Rainbows,
  who: Villager,
) {
  village = drawn_village(seed, rainbows)
  words = reading_of(village, who)
  if told_to_lure(words).is_empty() { return }

  after = after_following(village, words)
  if words.contains("first step") {
    expect spare_hours(village.rota, who) < who.talent.hours
    expect spare_hours(after, who) >= who.talent.hours or after.holder(who.talent) == who
  } else {
    expect after.is_in_place(who)
  }
}

// These are the holder, and those with the time who are keener, or as keen and older.
fn plainly_in_the_way(rota: Rota, who: Villager) -> List<Villager> {
  duty = who.talent
  to_beat = (first_feeling(who, duty).willingness, who.age)
  Villager.all.filter(other => {
    is_free = not rota.awakened.has(other) and spare_hours(rota, other) >= duty.hours
    is_ahead =
      not rota.awakened.has(who) and (first_feeling(other, duty).willingness, other.age) > to_beat
    rota.holder(duty) == other or (is_free and is_ahead)
  })
}

test "in any game, a reading gives the true hours, and names just those who are in the way" (
  seed: u32,
  rainbows: Rainbows,
) {
  set_time_limit(120s)
  village = drawn_village(seed, rainbows)
  for who in Villager.all.filter(who => village.rota.holder(who.talent) != who) {
    words = reading_of(village, who)
    (hours, spare) = (who.talent.hours, spare_hours(village.rota, who))
    if words.contains("first step") {
      expect words.contains("takes {hours} hours, with {spare} to spare.")
    } else if words.contains("no single") and spare < hours {
      burdens = listed(village.rota.duties_of(who).map(duty => duty.title.lower_ascii()))
      expect words.contains("takes {hours} hours, and being {burdens} leaves {spare} to spare.")
    } else if words.contains("no single") {
      expect words.contains("blocked by {names(plainly_in_the_way(village.rota, who))}.")
    }
  }
}

// One spot for each group that has a whole square of meadow to itself, 10 units wide.
fn roomy_spots(village: Village) -> List<Spot> {
  var found = Map<List<Villager>, Spot>()
  for x in 20..=971 by 3 {
    for y in 150..=636 by 3 {
      seekers = who_can_see(village, Spot { x, y })
      if seekers.is_empty() or found.has(seekers) { continue }
      if is_square_seen_by(village, seekers, Spot { x, y }) { found[seekers] = Spot { x, y } }
    }
  }

  found.values()
}

// A rank is the kind of reading, then the number of seekers, then the days.
test "in any game, no roomy rainbow would have made a better reading" (
  seed: u32,
  rainbows: Rainbows,
) {
  set_time_limit(5m)
  village = drawn_village(seed, rainbows)
  chases = roomy_spots(village)
    .flat_map(end => Spell.all.map(spell => Chase(village, Plan { end, spell })))

  for who in Villager.all.filter(who => village.rota.holder(who.talent) != who) {
    words = reading_of(village, who)
    kind = if words.contains("no single") {
      3
    } else if words.contains("first step") {
      2
    } else {
      1
    }

    rank = (kind, told_to_lure(words).size, spell_in(words)?.days else 0)
    expect (kind == 3) == told_to_lure(words).is_empty()

    for chase in chases {
      after = chase.after.rota
      if after.is_in_place(who) { expect rank <= (1, chase.seekers.size, chase.last_day()) }
      if spare_hours(village.rota, who) < who.talent.hours
          and (spare_hours(after, who) >= who.talent.hours or after.holder(who.talent) == who) {
        expect rank <= (2, chase.seekers.size, chase.last_day())
      }
    }
  }
}

test "with two days left, Oona's reading names a shower where it would have named a soak" {
  words = read_in(:fair, [deluge(50, 180)], :oona).words
  expect words.ends_with("lure just Tom, Bridie and Mossie, for a shower. {may_cost_the_tale}")
  expect spell_in(reading([deluge(50, 180)], :oona)) == :soak
}

test "Bridie's reading doesn't send Fergal out on his bad knee" {
  expect read_in(:bad_knee, [shower(420, 480)], :bridie) == Reading {
    words: "Bridie is a born smith. The leaves see no single rainbow that would do it yet, within the tale's terms. The way is blocked by Fergal. Lure nobody for Bridie's sake just now. {may_be_past_winning}",
    lure: none,
  }

  expect told_to_lure(reading([shower(420, 480)], :bridie)) == [:fergal]
}

test "someone who holds their duty isn't told that any rainbow will do, if some would break the terms" {
  expect read_in(:bread_and_iron, [soak(730, 300)], :quill).words
    == "Quill is a born fiddler. It only needs two days to show, with Quill at home. One way that keeps your promise is to lure just Fergal, for a shower. {may_cost_the_tale}"
  expect read_in(:fair, [soak(730, 300)], :quill).words
    == "Quill is a born fiddler. It only needs two days to show, so park any rainbow out of Quill's sight, for a spell that fits the days left. {may_cost_the_tale}"
}

test "someone who holds their duty is told to lure nobody, if every such rainbow breaks the promise" {
  plans = [deluge(800, 200), soak(620, 160), soak(680, 540), shower(160, 430)]
  expect read_in(:wedding, plans, :bridie).words
    == "Bridie is a born smith. The leaves see no single rainbow that would do it yet, within the tale's terms. It only needs two days to show, with Bridie at home. Lure nobody for Bridie's sake just now. {may_be_past_winning}"

  for end in roomy_spots(Telling(:wedding, plans).village()) {
    for spell in Spell.all {
      after = Telling(:wedding, plans + [Plan { end, spell }])
      expect after.fate() is :broke_promise(_) or after.chases[4].seekers.has(:bridie)
    }
  }
}

// The last point at which a drawn go at the tale was still unfinished.
fn some_telling(tale: Tale, seed: u32) -> Telling {
  telling = Telling(tale, drawn_plans(tale, seed))
  if telling.fate() == :unfinished { return telling }
  Telling(tale, telling.plans[..telling.plans.size - 1])
}

test "in any tale, the rainbow that a reading names can shine, and keeps the promise" (
  tale: Tale,
  seed: u32,
  who: Villager,
) {
  set_time_limit(120s)
  telling = some_telling(tale, seed)
  Reading { words, lure } = read_in(tale, telling.plans, who)
  seekers = told_to_lure(words)
  expect lure == spell_in(words).map(spell => Lure { seekers, spell })
  spell = spell_in(words) else return
  end = parking_spot(telling.village(), seekers) else panic("there's nowhere to park")
  expect who_can_see(telling.village(), end) == seekers
  after = Telling(tale, telling.plans + [Plan { end, spell }])
  expect after.chases.size == telling.chases.size + 1 and after.fate() is not :broke_promise(_)
  expect words.contains("first step") or after.village().rota.is_in_place(who)
}

fn expect_honest_reading(tale: Tale, plans: [Plan], who: Villager) {
  words = read_in(tale, plans, who).words
  can_be_lost = tale != :ballystill
  advises_a_rainbow = not told_to_lure(words).is_empty() or words.contains("park any rainbow")
  expect advises_a_rainbow != words.contains("no single rainbow")
  for warning in ["look only one rainbow ahead", "following them may cost the tale"] {
    expect words.contains(warning) == (can_be_lost and advises_a_rainbow)
  }

  for warning in ["may be past winning", "Undo"] {
    expect words.contains(warning)
      == (can_be_lost and not advises_a_rainbow and not plans.is_empty())
  }
}

test "in a tale that can be lost, and in no other, every reading says what the leaves can't see" (
  tale: Tale,
  seed: u32,
  who: Villager,
) {
  set_time_limit(120s)
  expect_honest_reading(tale, some_telling(tale, seed).plans, who)
}

test "readings are as honest on each tale's first morning, with nothing to undo, as on the way to a win" {
  set_time_limit(120s)
  for tale in Tale.all {
    for count in 0..tale.par {
      for who in Villager.all { expect_honest_reading(tale, win_at_par(tale)[..count], who) }
    }
  }

  expect Villager.all.any(who => read_in(:topsy_turvy, [], who).words.contains("no single rainbow"))
}
