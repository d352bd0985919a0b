import browser
import ../paint/brush { Brush }
import ../paint/figures { Face, Pose }
import ../paint/point { Point }
import ../rules/cast { Villager }

// A head and shoulders, by the same brush as the map. The name is always written beside it.
pub view Portrait(who: Villager, face: Face = :plain) {
  <canvas
    key="{who.name} {face.name}"
    class="portrait"
    width="160"
    height="160"
    aria-hidden="true"
    on.mount={paint(element, who, face)}
  ></canvas>
}

fn paint(canvas: HTMLCanvasElement, who: Villager, face: Face) {
  pen = canvas.get_context("2d") else return
  brush = Brush { pen }
  brush.at(
    Point { x: 80.0, y: 226.0 },
    () => figures.villager(brush, who, Pose { face }),
    scale: 3.8,
  )
}
