// The state of the game, and all the ways to change it.
import storage
import widgets/dialog
import ./rules/chase { Plan, Spell, who_can_see }
import ./rules/land { nearest_on_meadow }
import ./rules/lures { Lure, parking_spot }
import ./rules/progress { Change }
import ./rules/sight { Spot }
import ./rules/tales { Tale }
import ./rules/telling { Telling }
import ./shelf { shelf_of_saves }
import ./story/pace

// The rainbow starts where only Gran can see it, which makes a good first story.
const first_end = Spot { x: 714, y: 192 }
const first_spell = Spell.soak

// A chase is worked out as soon as its rainbow shines. The phase only says how much has been shown.
pub type Phase = planning | away(day: Int) | homecoming | ended

// Each tab keeps its own place in the book, and a new one opens where the book was last opened.
live bookmark = storage.slot("bookmark", Tale.ballystill, area: :session, shows_notice: false)
live last_opened = storage.slot("last_opened", Tale.ballystill, shows_notice: false)

live shelf = shelf_of_saves(on.hear: hear_of(value))

pub var tale = @bookmark.found else @last_opened.value
pub var end = first_end
var chosen_spell = first_spell

// How far this tab has got in showing the latest chase. It isn't saved, and is never `:ended`.
var reached = Phase.planning

task keep_place {
  restart on @tale

  @bookmark.set(@tale)
}

pub fn telling_of(tale: Tale) -> Telling { Telling(tale, @shelf.saved(tale).plans) }

pub live telling = telling_of(@tale)
pub live chases = @telling.chases
pub live latest = @chases.last()
pub live fate = @telling.fate()
pub live terms = @telling.terms_left()

// This is `reached`, except that a finished tale has ended where it would be planning. That's
// worked out from the save, so a reload, an Undo or another tab can end or reopen a tale.
pub live phase: Phase = if @reached == :planning and @fate != :unfinished {
  :ended
} else {
  @reached
}

// A spell that's too long for the days left gives way to the longest that isn't.
pub live spell = Spell.all.last_where(
  spell => spell.days <= @chosen_spell.days and @terms.have_time_for(spell)
) else @chosen_spell

// A chase joins the chronicle once its seekers are home, so that nothing is given away.
pub live finished_chases = if @phase is :away(_) {
  @chases[..max(@chases.size - 1, 0)]
} else {
  @chases
}

// The village as the player sees it now.
pub live village = match (@latest, @phase) {
  (some(chase), :away(day)) => chase.days[day]
  else => @telling.village()
}

pub live watchers = if @phase == :planning { who_can_see(@village, @end) } else { [] }
pub live is_last_day = @latest is some(chase) and @phase == :away(chase.last_day())

// A win isn't given away, or counted, while its seekers are still out.
fn are_home_in(tale: Tale) -> Bool { tale != @tale or @phase is not :away(_) }

pub fn best_in(tale: Tale) -> Int? { @shelf.saved(tale).fewest_rainbows(tale, are_home_in(tale)) }

// Whatever chase was being shown is over, even if this tab turns out to have missed a save.
fn save(plans: [Plan]) -> Bool {
  change = Change {
    tale: @tale,
    from: @shelf.saved(@tale).plans,
    are_home: are_home_in(@tale),
    to: plans,
  }

  @reached = :planning
  @shelf.save(change)
}

// If another tab moves the open tale on, this one stops showing a chase that may no longer exist.
fn hear_of(changed: Tale) {
  if changed == @tale { @reached = :planning }
}

// This acts as a reload does, so anyone who was away in the tale that's left is home again.
pub fn open(tale: Tale) {
  @last_opened.set(tale)
  if tale == @tale { return }
  (@tale, @reached, @end, @chosen_spell) = (tale, :planning, first_end, first_spell)
}

// The rainbow's end stays on the meadow, wherever it's pulled.
pub fn park(x: Int, y: Int) {
  if @phase == :planning { @end = nearest_on_meadow(x, y) }
}

pub fn choose_spell(spell: Spell) { @chosen_spell = spell }

// Gets a reading's rainbow ready to shine.
pub fn line_up(lure: Lure) {
  @end = parking_spot(@village, lure.seekers) else panic("a reading's rainbow has room to park")
  @chosen_spell = lure.spell
}

pub fn shine() {
  plan = Plan { end: @end, spell: @spell }
  if @phase != :planning or not @telling.can_shine(plan) { return }
  if save(@telling.plans + [plan]) { @reached = :away(0) }
}

pub fn skip_to_last_day() {
  if @phase is :away(_) and @latest is some(chase) { @reached = :away(chase.last_day()) }
}

// The longer spell is saved in place of the shorter, as if it had been chosen at first.
pub fn keep_shining() {
  (:away(day), true) = (@phase, @is_last_day) else return
  plans = @telling.plans_kept_shining() else return
  if save(plans) { @reached = :away(day + 1) }
}

pub fn welcome_home() { @reached = :homecoming }

pub fn carry_on() { @reached = :planning }

// The rainbow goes back to where it was parked, ready to be tried a little differently.
pub fn take_back() {
  var plans = copy @telling.plans
  plan = plans.pop() else return
  if not save(plans) { return }
  park(plan.end.x, plan.end.y)
  @chosen_spell = plan.spell
}

pub action start_over() {
  skip if running

  detail =
    "{@tale.title} goes back to how you found it, and its chronicle is wiped. Any best is kept."
  is_sure =
    await dialog.confirm("Start over?", detail: detail, accept: "Wipe it", is_destructive: true)
  if not is_sure { return }
  if save([]) { @end = first_end }
}

// A day with news in it lasts long enough to read. The last one waits for the player.
task pass_days {
  run while @phase is :away(_) and not @is_last_day
  restart on @phase

  (some(chase), :away(day)) = (@latest, @phase) else return
  await sleep(pace.time_to_read(chase, day))
  @reached = :away(day + 1)
}
