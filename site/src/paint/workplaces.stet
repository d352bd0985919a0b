// The ten workplaces. One that's tended is busy and bright, and a neglected one goes to seed.
import math { tau }
import ../rules/cast { Duty }
import ./brush { Brush, ink, scatter, shadow }
import ./buildings { House, house }
import ./point { Point }

const timber = "#7b5638"
const stone = "#a9a69b"

pub fn draw(brush: Brush, duty: Duty, is_tended: Bool, time: F64) {
  // Whatever moves at a workplace stops when there's nobody to move it.
  beat = if is_tended { time } else { 0.0 }
  if house_of(duty) is some(style) {
    if is_tended {
      smoke(brush, style.half - 15.0, -24.0 - style.tall, time + F64(Int(duty)) * 0.37)
    }

    house(brush, style, is_tended)
  }

  match duty {
    :baker => bakery(brush, is_tended)
    :peacemaker => well(brush, is_tended, time)
    :tyrant => big_house(brush, beat)
    :publican => pub_sign(brush, beat)
    :shepherd => fold(brush, is_tended, time)
    :teacher => blackboard(brush, is_tended)
    :ringer => belfry(brush, beat)
    :fiddler => dance_floor(brush, is_tended, time)
    :postie => postbox(brush, is_tended)
    :smith => forge(brush, is_tended, time)
  }

  if not is_tended { weeds(brush) }
}

table house_of(duty: Duty) -> House? {
  :baker                               => House { half: 38.0, tall: 36.0, wall: "#f7dcc0", door: "#b9583f", roof: :thatch }
  :tyrant                              => House { half: 45.0, tall: 54.0, wall: "#e9e1d0", door: "#5b2c63", roof: :slate }
  :publican                            => House { half: 40.0, tall: 38.0, wall: "#b9483f", door: "#27312b", roof: :thatch }
  :teacher                             => House { half: 38.0, tall: 36.0, wall: "#f3d77c", door: "#35648f", roof: :tile }
  :ringer                              => House { half: 35.0, tall: 34.0, wall: "#cfcdc4", door: "#6b4530", roof: :slate }
  :postie                              => House { half: 36.0, tall: 35.0, wall: "#fbf6ea", door: "#25804d", roof: :thatch }
  :smith                               => House { half: 38.0, tall: 34.0, wall: "#a39a8e", door: "#2b2420", roof: :tile }
  :peacemaker or :shepherd or :fiddler => none
}

fn smoke(brush: Brush, x: F64, y: F64, time: F64) {
  for puff in 0..4 {
    age = (time * 0.22 + F64(puff) / 4.0).floor_mod(1.0)
    color = "rgb(255 255 255 / {(0.6 * (1.0 - age)).to_fixed(2)})"
    brush.disc(x + age * age * 22.0, y - age * 34.0, 3.0 + age * 6.0, color)
  }
}

fn weeds(brush: Brush) {
  for n in 0..9 {
    (x, tall) = (F64(n) * 10.0 - 40.0, 9.0 + scatter(n + 40) * 11.0)
    brush.line([(x - 4.0, 20.0 - tall * 0.7), (x, 19.0), (x + 2.0, 19.0 - tall)], 1.8, "#4e6b2e")
    brush.disc(x + 2.0, 19.0 - tall, 2.0, "#9a62b0")
  }
}

fn bakery(brush: Brush, is_tended: Bool) {
  for stripe in 0..8 {
    color = if stripe % 2 == 0 { "#d9604c" } else { "#fff6e4" }
    brush.box(F64(stripe) * 10.0 - 40.0, -17.0, 10.0, 9.0, color, corner: 2.5)
  }

  brush.box(-36.0, 10.0, 26.0, 9.0, timber, corner: 1.5)
  if is_tended {
    for x in [-31.0, -23.0, -15.0] { brush.oval(x, 8.0, 4.2, 3.2, "#d7953f") }
  }
}

// Doves circle the well in peacetime, and otherwise a thundercloud sits on it.
fn well(brush: Brush, is_tended: Bool, time: F64) {
  brush.oval(2.0, 14.0, 22.0, 7.0, shadow)
  brush.box(-16.0, -2.0, 32.0, 17.0, stone, corner: 6.0)
  brush.oval(0.0, -1.0, 16.0, 6.0, "#c6c3b8")
  brush.oval(0.0, -1.0, 11.5, 3.8, "#3c6377")
  for x in [-14.0, 14.0] { brush.line([(x, 0.0), (x, -26.0)], 2.5, timber) }
  brush.line([(0.0, -24.0), (0.0, -10.0)], 1.0, ink)
  brush.box(-3.0, -12.0, 6.0, 6.0, timber)
  brush.shape([(-22.0, -23.0), (0.0, -38.0), (22.0, -23.0)], "#b85c45")
  if is_tended {
    for dove in [0.0, 0.45] {
      turn = (time * 0.09 + dove) * tau
      (x, y, flap) =
        (turn.cos() * 34.0, turn.sin() * 7.0 - 46.0, (time * 9.0 + dove * 5.0).sin() * 3.0)
      brush.line([(x - 6.0, y - flap), (x, y), (x + 6.0, y - flap)], 2.2, "white")
    }
  } else {
    for x in [-12.0, 0.0, 12.0] { brush.disc(x, -56.0 + x.abs() * 0.3, 10.0, "#565a68") }
    brush.line([(2.0, -50.0), (-3.0, -43.0), (3.0, -42.0), (-1.0, -35.0)], 2.0, "#ffd84d")
  }
}

fn big_house(brush: Brush, beat: F64) {
  brush.shape([(-13.0, -7.0), (0.0, -17.0), (13.0, -7.0)], "#66738a")
  brush.line([(-26.0, -64.0), (-26.0, -88.0)], 1.5, ink)
  brush.shape([(-26.0, -88.0), (-8.0, -83.0 + (beat * 3.0).sin() * 2.0), (-26.0, -77.0)], "#7d3c88")
}

fn pub_sign(brush: Brush, beat: F64) {
  swing = (beat * 1.6).sin() * 1.5
  brush.line([(-40.0, -16.0), (-56.0, -16.0)], 2.0, ink)
  brush.box(-56.0 + swing, -14.0, 13.0, 15.0, "#f6ecd0", corner: 2.0)
  brush.box(-52.5 + swing, -11.0, 6.0, 10.0, "#2b211c", corner: 1.0)
  brush.box(-52.5 + swing, -11.5, 6.0, 3.0, "#e2c78a", corner: 1.0)
  brush.box(-52.0, 5.0, 12.0, 14.0, timber, corner: 4.0)
}

// Without a shepherd, the sheep are all over the hillside.
fn fold(brush: Brush, is_tended: Bool, time: F64) {
  brush.oval(-8.0, -6.0, 50.0, 25.0, "#9bc873")
  for n in 0..30 {
    turn = (F64(n) / 33.0 + 0.09) * tau
    color = if n % 2 == 0 { stone } else { "#939085" }
    brush.oval(turn.cos() * 51.0 - 8.0, turn.sin() * 26.0 - 7.0, 6.0, 4.8, color)
  }

  spread = if is_tended { 1.0 } else { 2.5 }
  for n, (x, y) in [(-6.0, -17.0), (18.0, -10.0), (-30.0, -9.0), (8.0, 5.0), (-18.0, 6.0)] {
    graze = (time * 0.4 + F64(n) * 2.0).sin() * 3.0 * spread
    brush.at(Point { x: x * spread - 6.0 + graze, y: y * spread }, () => sheep(brush))
  }
}

fn sheep(brush: Brush) {
  for x in [-4.0, 3.0] { brush.line([(x, 0.0), (x, 4.0)], 1.6, ink) }
  for x in [-4.0, 0.0, 3.5] { brush.disc(x, -3.5 + x.abs() * 0.2, 5.0, "#fffdf4") }
  brush.oval(8.5, -4.0, 3.4, 2.8, ink)
}

fn blackboard(brush: Brush, is_tended: Bool) {
  brush.line([(-60.0, 19.0), (-53.0, -8.0), (-46.0, 19.0)], 2.0, timber)
  brush.box(-64.0, -5.0, 22.0, 16.0, "#2f4a40", corner: 2.0)
  if is_tended {
    brush.line([(-60.0, 7.0), (-57.0, -1.0), (-54.0, 7.0)], 1.2, "white")
    brush.curve(-48.5, 4.0, 3.0, (0.12, 0.88), 1.2, "white")
  }
}

fn belfry(brush: Brush, beat: F64) {
  brush.box(-42.0, -62.0, 26.0, 78.0, "#dedcd3", corner: 1.0)
  brush.box(-20.0, -62.0, 4.0, 78.0, "#bdbab0")
  brush.shape([(-46.0, -61.0), (-29.0, -98.0), (-12.0, -61.0)], "#525d72")
  brush.box(-37.0, -55.0, 15.0, 20.0, "#3d4756", corner: 6.0)
  swing = (beat * 3.2).sin() * 2.5
  brush.shape(
    [(-32.0, -51.0), (-27.0, -51.0), (-24.0 + swing, -40.0), (-35.0 + swing, -40.0)],
    "#f2c14e",
  )
  brush.disc(-29.5, -18.0, 5.0, "#7fa8c9")
}

fn dance_floor(brush: Brush, is_tended: Bool, time: F64) {
  brush.box(-42.0, -10.0, 80.0, 29.0, timber, corner: 3.0)
  for plank in 0..4 {
    brush.box(-41.0, F64(plank) * 6.5 - 10.0, 78.0, 5.6, "#c79d63", corner: 1.5)
  }

  for x in [-40.0, 36.0] { brush.line([(x, -8.0), (x, -44.0)], 2.5, timber) }
  colors = ["#e5574f", "#f5c542", "#4a90d0"]
  for n in 0..8 {
    x = F64(n) * 9.2 - 38.5
    y = -36.0 - (x + 6.0) * (x + 6.0) / 150.0
    brush.shape(
      [(x, y), (x + 8.5, y), (x + 4.2, y + 9.0)],
      if is_tended { colors[n % 3] } else { stone },
    )
  }

  if not is_tended { return }
  for note in 0..3 {
    age = (time * 0.35 + F64(note) / 3.0).floor_mod(1.0)
    (x, y) = (32.0 - age * 56.0, -8.0 - age * 10.0 + (age * 9.0).sin() * 4.0)
    color = "rgb(51 41 31 / {(1.0 - age).to_fixed(2)})"
    brush.oval(x, y, 3.0, 2.3, color)
    brush.line([(x + 2.5, y), (x + 2.5, y - 10.0), (x + 6.0, y - 7.0)], 1.3, color)
  }
}

fn postbox(brush: Brush, is_tended: Bool) {
  brush.box(-53.0, -4.0, 12.0, 23.0, "#1f7043", corner: 4.0)
  brush.box(-50.5, 2.0, 7.0, 2.0, ink)
  if is_tended { return }
  for n in 0..7 {
    brush.box(-70.0 + scatter(n + 70) * 26.0, 8.0 + scatter(n + 80) * 14.0, 8.0, 5.0, "#fffaf0")
  }
}

fn forge(brush: Brush, is_tended: Bool, time: F64) {
  brush.box(-12.0, -9.0, 24.0, 25.0, "#2b2420", corner: 7.0)
  if is_tended {
    flame = 9.0 + (time * 7.0).sin() * 1.5
    brush.oval(0.0, 16.0 - flame, 8.0, flame, "#f0782d")
    brush.oval(0.0, 11.0, 4.5, 5.0, "#ffd460")
  }

  brush.box(-56.0, 10.0, 10.0, 9.0, timber)
  brush.shape([(-64.0, 3.0), (-43.0, 3.0), (-46.0, 10.0), (-56.0, 10.0)], "#454a55")
}
