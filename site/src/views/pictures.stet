// The small canvases. Each has more pixels than it's shown with, so that it's sharp on any screen.
import browser
import ../paint/cameo { cameo }
import ../paint/drawings { paint_object }
import ../paint/shapes { paint_shapes }
import ../rules/kinds { Kind }

pub view ObjectPicture(kind: Kind) {
  <canvas
    key={kind}
    width="200"
    height="200"
    aria-hidden="true"
    on.mount={if element.get_context("2d") is some(pen) { paint_object(pen, kind, 100, 100, 190) }}
  ></canvas>
}

// A jumble of objects, as they stick out of the top of a box.
pub view JumblePicture(kinds: List<Kind>) {
  <canvas
    key={kinds}
    width="240"
    height="110"
    aria-hidden="true"
    on.mount={paint_jumble(element, kinds)}
  ></canvas>
}

fn paint_jumble(canvas: HTMLCanvasElement, kinds: [Kind]) {
  pen = canvas.get_context("2d") else return
  for index, kind in kinds {
    (column, row) = (F64(index % 4), F64(index / 4))
    tilt = F64(Int(kind) % 5 - 2) * 0.22
    paint_object(pen, kind, 44.0 + column * 47.0 + row * 12.0, 56.0 + row * 32.0, 80, tilt: tilt)
  }
}

pub view CameoPicture(is_man: Bool, variety: Size) {
  <canvas
    key={(is_man, variety)}
    width="200"
    height="240"
    aria-hidden="true"
    on.mount={
      pen = element.get_context("2d") else return
      pen.scale(2, 2)
      paint_shapes(pen, cameo(is_man, variety))
    }
  ></canvas>
}
