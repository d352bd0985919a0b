// The words on the map.
import browser
import ../rules/cast { Duty, Villager }
import ../story/duties { emblem }
import ./brush { Brush, ink }
import ./ground
import ./point { Point }

// On a small screen the lettering is drawn larger, and says less.
pub data Lettering { brush: Brush, is_small_screen: Bool }

const paper = "#fdf8e9"
const gold = "#ffd75e"
const bottle = "rgb(23 57 43 / 0.85)"
const alarm = "#b3362b"

fn Lettering.size(self) -> F64 {
  if @is_small_screen { 25.0 } else { 13.5 }
}

// A sign names the duty's holder, or says that it's neglected. It's gold once it's in the right
// hands.
pub fn Lettering.sign(self, place: Point, duty: Duty, holder: Villager?, is_in_right_hands: Bool) {
  title = if @is_small_screen { emblem(duty) } else { "{emblem(duty)} {duty.title} ·" }
  if holder is some(who) {
    @plate(place, "{title} {who.called}", if is_in_right_hands { gold } else { paper }, ink)
  } else {
    @plate(place, "{title} neglected", alarm, "white")
  }
}

pub fn Lettering.name_tag(self, feet: Point, who: Villager) {
  @plate(feet.shifted(0.0, 5.0), who.called, bottle, paper)
}

pub fn Lettering.bubble(self, head: Point, words: Str) {
  @plate(head.shifted(0.0, -8.0 - @size() * 1.55), words, "white", ink)
  @brush.shape(
    [(head.x - 6.0, head.y - 9.0), (head.x + 6.0, head.y - 9.0), (head.x, head.y)],
    "white",
  )
}

pub fn Lettering.caption(self, words: Str) {
  @plate(Point { x: 70.0, y: 14.0 }, words, bottle, paper)
}

// Draws one line on a rounded plate, which hangs from `top` and stays on the map.
fn Lettering.plate(self, top: Point, text: Str, fill: Str, color: Str) {
  pen = @brush.pen
  pen.font = "600 {@size()}px Seravek, Helvetica, Arial, sans-serif"
  (width, height) = (pen.measure_text(text).width + @size(), @size() * 1.55)
  left = (top.x - width / 2.0).clamp(4.0, ground.width - width - 4.0)
  y = top.y.clamp(2.0, ground.height - height - 2.0)
  @brush.box(left, y + 1.5, width, height, "rgb(20 45 25 / 0.3)", corner: height / 2.0)
  @brush.box(left, y, width, height, fill, corner: height / 2.0)
  pen.text_align = :center
  pen.text_baseline = :middle
  pen.fill_style = color
  pen.fill_text(text, left + width / 2.0, y + height / 2.0 + 1.0)
}
