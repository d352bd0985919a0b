// The words on the map.
import browser
import ../rules/cast { Duty, Villager }
import ../story/cries { Cry }
import ../story/duties { as_label, emblem }
import ./brush { Brush, ink }
import ./figures { figure_under }
import ./layout { Rect, room_for_bubble, room_near }
import ./point { Point }

// On a small screen the lettering is drawn larger, and says less.
pub data Lettering { brush: Brush, is_small_screen: Bool }

const paper = "#fdf8e9"
const gold = "#ffd75e"
const bottle = "rgb(23 57 43 / 0.85)"
const alarm = "#b3362b"

fn Lettering.size(self) -> F64 {
  if @is_small_screen { 25.0 } else { 13.5 }
}

// One line of words on a rounded plate. A speech bubble has a tail, which points at a head.
pub type Plate { text: Text, rect: Rect, fill: Text, color: Text, head: Point? = none }

// A sign names the duty's holder, or says that it's neglected. It's gold once it's in the right
// hands.
pub fn Lettering.sign(
  self,
  place: Point,
  duty: Duty,
  holder: Villager?,
  is_in_right_hands: Bool,
) -> Plate {
  title = if @is_small_screen { emblem(duty) } else { "{emblem(duty)} {duty.title} ·" }
  if holder is some(who) {
    @plate(place, "{title} {who.called}", if is_in_right_hands { gold } else { paper }, ink)
  } else {
    @plate(place, "{title} neglected", alarm, "white")
  }
}

pub fn Lettering.name_tag(self, feet: Point, who: Villager) -> Plate {
  @plate(feet.shifted(0.0, 5.0), who.called, bottle, paper)
}

pub fn Lettering.bubble(self, head: Point, cry: Cry) -> Plate {
  words: Text = match cry.about {
    some(duty) if @is_small_screen => "{emblem(duty)} {cry.words}"
    some(duty) => "{as_label(duty)}? {cry.words}"
    none => cry.words
  }

  Plate { ..@plate(head.shifted(0.0, -8.0 - @size() * 1.55), words, "white", ink), head }
}

pub fn Lettering.caption(self, words: Str) -> Plate {
  @plate(Point { x: 70.0, y: 14.0 }, words, bottle, paper)
}

// The plate hangs from `top`, and stays on the map.
fn Lettering.plate(self, top: Point, text: Str, fill: Str, color: Str) -> Plate {
  @choose_font()
  (width, height) = (@brush.pen.measure_text(text).width + @size(), @size() * 1.55)
  rect = Rect { left: top.x - width / 2.0, top: top.y, width, height }
  Plate { text, rect: rect.kept_on_map(), fill, color }
}

fn Lettering.choose_font(self) {
  @brush.pen.font = "600 {@size()}px Seravek, Helvetica, Arial, sans-serif"
}

// The fixed plates stay where they are. Each loose one moves aside for those before it, and for
// whoever is speaking, and a bubble for everyone's face as well. It's left out if there's no room
// at all, since the notebook says it too.
pub fn Lettering.write(self, fixed: [Plate], loose: [Plate], faces: [Rect]) {
  var plates: List<Plate> = copy fixed
  var taken =
    fixed.map(plate => plate.rect) + loose.filter_map(plate => plate.head).map(figure_under)
  for plate in loose {
    room = match plate.head {
      some(head) => room_for_bubble(plate.rect, head, taken, faces)
      none => room_near(plate.rect, taken)
    }

    rect = room else continue
    plates.push(Plate { ..plate, rect })
    taken.push(rect)
  }

  for plate in plates { @draw_tail(plate) }
  for plate in plates { @draw(plate) }
}

fn Lettering.draw_tail(self, plate: Plate) {
  head = plate.head else return
  @brush.shape(plate.rect.tail_to(head).map(corner => (corner.x, corner.y)), plate.fill)
}

fn Lettering.draw(self, plate: Plate) {
  Rect { left, top, width, height } = plate.rect
  @brush.box(left, top + 1.5, width, height, "rgb(20 45 25 / 0.3)", corner: height / 2.0)
  @brush.box(left, top, width, height, plate.fill, corner: height / 2.0)

  pen = @brush.pen
  @choose_font()
  pen.text_align = :center
  pen.text_baseline = :middle
  pen.fill_style = plate.color
  pen.fill_text(plate.text, left + width / 2.0, top + height / 2.0 + 1.0)
}
