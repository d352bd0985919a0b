// The map is two canvases: a backdrop that's painted once, under a scene that's painted each frame.
import browser
import ./paint/brush { Brush }
import ./paint/ground
import ./paint/labels { Lettering }
import ./paint/scene
import ./rules/rota { Rota }

pub view VillageMap() {
  <div class="map">
    <canvas
      width="2000"
      height="1320"
      aria-hidden="true"
      on.mount={paint_backdrop(element)}
    ></canvas>
    <canvas
      id="scene"
      role="img"
      aria-label="The village"
      on.mount={await animate(element)}
    ></canvas>
  </div>
}

fn paint_backdrop(canvas: HTMLCanvasElement) {
  pen = canvas.get_context("2d") else return
  pen.scale(2, 2)
  ground.draw(Brush { pen })
}

fn animate(canvas: HTMLCanvasElement) {
  pen = canvas.get_context("2d") else return
  loop {
    now = await Window.next_frame()
    fit_to_screen(canvas, pen)
    scene.draw(
      Lettering { brush: Brush { pen }, is_small_screen: canvas.client_width < 540 },
      Rota(),
      now / 1000.0,
    )
  }
}

// Gives the canvas a pixel for each of the screen's, and a pen that draws in the map's units.
fn fit_to_screen(canvas: HTMLCanvasElement, pen: CanvasRenderingContext2D) {
  pixels = (F64(canvas.client_width) * window.device_pixel_ratio).to_int_clamped(300, 2400)
  scale = F64(pixels) / ground.width
  if canvas.width != pixels {
    canvas.width = pixels
    canvas.height = (ground.height * scale).to_int_clamped()
  }

  pen.set_transform(scale, 0, 0, scale, 0, 0)
  pen.clear_rect(0, 0, ground.width, ground.height)
}
