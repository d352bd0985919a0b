// The second half of a double click that closes a dialog would land on whatever lay beneath. So
// each press in a dialog, or on its backdrop, lays an unseen mat under that spot for a moment.
import page

const longest_double_click = 500ms

var spot: (F64, F64)? = none

pub fn lay_if_in_dialog(event: PointerEvent) {
  if page.rect("dialog[open]") is not none { lay_at(event.client_x, event.client_y) }
}

action lay_at(x: F64, y: F64) {
  restart if running

  @spot = (x, y)
  await sleep(longest_double_click)
  @spot = none
}

// A press on the mat doesn't even move the focus, or select a word.
pub view Doormat() {
  if @spot is some((x, y)) {
    <div
      class="doormat"
      style.left="{x}px"
      style.top="{y}px"
      on.mousedown={event.prevent_default()}
    ></div>
  }
}
