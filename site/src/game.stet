// The state of the game, and all the ways to change it.
import json { Json }
import storage
import widgets/dialog
import ./rules/chase { Plan, Spell, replay, who_can_see }
import ./rules/land { nearest_on_meadow }
import ./rules/sight { Spot }
import ./rules/village { Village }
import ./story/diary

// The rainbow starts where only Gran can see it, which makes a good first story.
const first_end = Spot { x: 714, y: 192 }

// A chase is worked out as soon as its rainbow shines. The phase only says how much has been shown.
pub type Phase = planning | away(day: Int) | homecoming | unstuck

// Only the plans are saved. The village is played again from them, so no save can break a rule.
data Saved { plans: List<Plan> = [] }
Saved is Json

// If another tab moves the story on, this one stops showing a chase that may no longer exist.
live saved = storage.slot("ballystill", Saved {}, on.outside_change: @reached = :planning)

var reached = Phase.planning
pub var end = first_end
pub var spell = Spell.soak

pub live chases = replay(@saved.value.plans)
pub live latest = @chases.last()

pub live phase: Phase = if @reached == :planning
    and @latest is some(chase)
    and chase.after.is_unstuck() {
  :unstuck
} else {
  @reached
}

// A chase joins the chronicle once its seekers are home, so that nothing is given away.
pub live finished_chases = if @phase is :away(_) {
  @chases[..max(@chases.size - 1, 0)]
} else {
  @chases
}

// The village as the player sees it now.
pub live village = match (@latest, @phase) {
  (none, _) => Village()
  (some(chase), :away(day)) => chase.days[day]
  (some(chase), _) => chase.after
}

pub live watchers = if @phase == :planning { who_can_see(@village, @end) } else { [] }
pub live is_last_day = @latest is some(chase) and @phase == :away(chase.last_day())

// A tab that was asleep may have missed another's save. A press there is meant for a game that has
// gone, so it saves nothing, and the tab catches up.
fn save(plans: [Plan]) -> Bool {
  shown = copy @saved.value.plans
  @saved.change(it => {
    if it.plans != shown { return false }
    it.plans = plans
    true
  })
}

// The rainbow's end stays on the meadow, wherever it's pulled.
pub fn park(x: Int, y: Int) {
  if @phase == :planning { @end = nearest_on_meadow(x, y) }
}

pub fn choose_spell(spell: Spell) { @spell = spell }

pub fn shine() {
  if @watchers.is_empty() { return }
  if save(@saved.value.plans + [Plan { end: @end, spell: @spell }]) { @reached = :away(0) }
}

pub fn skip_to_last_day() {
  if @phase is :away(_) and @latest is some(chase) { @reached = :away(chase.last_day()) }
}

pub fn welcome_home() { @reached = :homecoming }

pub fn carry_on() { @reached = :planning }

// The rainbow goes back to where it was parked, ready to be tried a little differently.
pub fn take_back() {
  @reached = :planning
  var plans = copy @saved.value.plans
  plan = plans.pop() else return
  if not save(plans) { return }
  park(plan.end.x, plan.end.y)
  @spell = plan.spell
}

pub action start_over() {
  skip if running

  detail = "Ballystill goes back to how you found it, and the chronicle is wiped."
  is_sure =
    await dialog.confirm("Start over?", detail: detail, accept: "Wipe it", is_destructive: true)
  if not is_sure { return }
  @reached = :planning
  if save([]) { @end = first_end }
}

// A day with news in it lasts long enough to read. The last one waits for the player.
task pass_days {
  run while @phase is :away(_) and not @is_last_day
  restart on @phase

  (some(chase), :away(day)) = (@latest, @phase) else return
  await sleep(3s + 1s * min(diary.entries(chase, day).size, 4) + if day == 0 { 1s } else { 0s })
  @reached = :away(day + 1)
}
