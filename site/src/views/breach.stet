// The notices that the tale's promise would be broken, or has been.
import icons { Icon }
import ../game
import ../rules/chase { Chase }
import ../rules/terms { When }
import ../story/promises

// A selector for either of the notices below.
pub const breach_notice = ".breach"

// Only the first morning can be foreseen.
pub view Warning() {
  live lapse = game.terms.lapse_in(game.village.after_setting_out(game.watchers))

  if @lapse is some(lapse) {
    <p class="breach foreseen" role="alert">
      <Icon name={icons.triangle_alert}/>{promises.warning(lapse)}
    </p>
  }
}

// Draws nothing unless this is when the chase first broke the promise.
pub view BreachMark(chase: Chase, when: When) {
  if game.terms.first_breach(chase) is some(breach) and breach.when == when {
    <p class="breach"><Icon name={icons.heart_crack}/>{promises.in_the_diary(breach.lapse)}</p>
  }
}
