// The map is two canvases: a backdrop that's painted once, under a scene that's painted each frame.
import browser
import ../game
import ../paint/brush { Brush }
import ../paint/ground
import ../paint/labels { Lettering }
import ../paint/scene
import ../paint/stage { Cue, Stage }
import ../rules/sight { Spot, map_height, map_width }
import ../story/cries
import ../story/diary { day_title }
import ../story/news { new_duties }

// A tow remembers where it began, so that one that's called off can be put back.
data Tow { pointer: Int, from: Spot }

var tow: Tow? = none

live rota = game.village.rota

live cue = match (game.latest, game.phase) {
  (some(chase), :away(day)) => Cue {
    rota: @rota,
    parked_at: none,
    new_duties: new_duties(chase.before.rota, @rota),
    cries: cries.on_day(chase, day),
    day,
    caption: day_title(day),
  }
  (some(chase), :homecoming) => Cue {
    rota: @rota,
    parked_at: none,
    cries: cries.at_homecoming(chase),
    caption: "Home again",
  }
  (_, :ended) => Cue { rota: @rota, parked_at: none, is_feast: game.fate == :won }
  else => Cue { rota: @rota, parked_at: game.end, watchers: game.watchers }
}

pub view VillageMap() {
  <div class="map" class.towable={game.phase == :planning} class.towing={@tow is not none}>
    <canvas
      width="2000"
      height="1320"
      aria-hidden="true"
      on.mount={paint_backdrop(element)}
    ></canvas>
    <canvas
      id="scene"
      role="application"
      tabindex="0"
      aria-label="The village. The arrow keys tow the rainbow."
      on.mount={await animate(element)}
      on.pointerdown={take_hold(event)}
      on.pointermove={if @tow?.pointer == event.id { park_under(event) }}
      on.pointerup={if @tow?.pointer == event.id { @tow = none }}
      on.pointercancel={if @tow?.pointer == event.id { call_off_tow() }}
      on.keydown={steer(event)}
    ></canvas>
  </div>
}

fn take_hold(event: PointerEvent) {
  if event.button != 0 or @tow is not none or game.phase != :planning { return }
  @tow = Tow { pointer: event.id, from: game.end }
  park_under(event)
}

fn park_under(event: PointerEvent) {
  scale = ground.width / event.width
  game.park((event.x * scale).round().to_int_clamped(), (event.y * scale).round().to_int_clamped())
}

fn call_off_tow() {
  if @tow is some(tow) { game.park(tow.from.x, tow.from.y) }
  @tow = none
}

fn steer(event: KeyEvent) {
  // These are the browser's shortcuts, such as Back.
  if event.alt or event.ctrl or event.meta { return }

  step = if event.shift { 2 } else { 15 }
  (x, y) = (game.end.x, game.end.y)
  match event.key {
    "ArrowLeft" => game.park(x - step, y)
    "ArrowRight" => game.park(x + step, y)
    "ArrowUp" => game.park(x, y - step)
    "ArrowDown" => game.park(x, y + step)
    "Escape" => call_off_tow()
    else => return
  }

  event.prevent_default()
}

fn paint_backdrop(canvas: HTMLCanvasElement) {
  pen = canvas.get_context("2d") else return
  pen.scale(2, 2)
  ground.draw(Brush { pen })
}

fn animate(canvas: HTMLCanvasElement) {
  pen = canvas.get_context("2d") else return
  var stage = Stage(@cue)
  var last_frame = await Window.next_frame()
  loop {
    fit_to_screen(canvas, pen)
    lettering = Lettering { brush: Brush { pen }, is_small_screen: canvas.client_width < 540 }
    scene.draw(lettering, stage, @cue)

    // A hidden tab gets no frames, so a long gap counts as a short one.
    now = await Window.next_frame()
    if Window.matches_media("(prefers-reduced-motion: reduce)") {
      stage = Stage(@cue)
    } else {
      stage.advance(@cue, min(now - last_frame, 250.0) / 1000.0)
    }

    last_frame = now
  }
}

// Gives the canvas a pixel for each of the screen's, and a pen that draws in the map's units.
fn fit_to_screen(canvas: HTMLCanvasElement, pen: CanvasRenderingContext2D) {
  across = (F64(canvas.client_width) * window.device_pixel_ratio).to_int_clamped(300, 2400)
  down = across * map_height / map_width
  if (canvas.width, canvas.height) != (across, down) {
    canvas.width = across
    canvas.height = down
  }

  pen.set_transform(F64(across) / ground.width, 0, 0, F64(down) / ground.height, 0, 0)
  pen.clear_rect(0, 0, ground.width, ground.height)
}
