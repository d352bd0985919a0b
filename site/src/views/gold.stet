import browser
import ../paint/brush { Brush }
import ../paint/point { Point }
import ../paint/rainbow

// The prize for a best at par, by the same brush as the map.
pub view PotOfGold() {
  <span class="gold">
    <canvas width="120" height="120" aria-hidden="true" on.mount={paint(element)}></canvas>
    "A pot of gold"
  </span>
}

fn paint(canvas: HTMLCanvasElement) {
  pen = canvas.get_context("2d") else return
  brush = Brush { pen }
  brush.at(Point { x: 60.0, y: 104.0 }, () => rainbow.crock(brush, 0.0), scale: 2.6)
}
