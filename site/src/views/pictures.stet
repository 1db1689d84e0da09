// The small canvases. Each has more pixels than it's shown with, so that it's sharp on any screen.
import browser
import ../paint/cameo { cameo }
import ../paint/drawings { paint_object }
import ../paint/shapes { Pen, paint_shapes }
import ../rules/kinds { Kind }

pub view ObjectPicture(kind: Kind) {
  <canvas
    key={kind}
    width="200"
    height="200"
    aria-hidden="true"
    on.mount={keep_painted(element, :object(kind))}
  ></canvas>
}

// A jumble of objects, as they stick out of the top of a box.
pub view JumblePicture(kinds: List<Kind>) {
  <canvas
    key={kinds}
    width="240"
    height="110"
    aria-hidden="true"
    on.mount={keep_painted(element, :jumble(kinds))}
  ></canvas>
}

pub view CameoPicture(is_man: Bool, variety: Size) {
  <canvas
    key={(is_man, variety)}
    width="200"
    height="240"
    aria-hidden="true"
    on.mount={keep_painted(element, :cameo(is_man, variety))}
  ></canvas>
}

type Subject = object(Kind) | jumble(List<Kind>) | cameo(is_man: Bool, variety: Size)

// When the browser's graphics restart, a canvas comes back blank, with its pen as new.
fn keep_painted(canvas: HTMLCanvasElement, subject: Subject) {
  pen = canvas.get_context("2d") else return
  paint(pen, subject)
  canvas.on_contextrestored(_ => paint(pen, subject))
}

fn paint(pen: Pen, subject: Subject) {
  match subject {
    :object(kind) => paint_object(pen, kind, 100, 100, 190)
    :jumble(kinds) => paint_jumble(pen, kinds)
    :cameo(is_man, variety) => {
      pen.scale(2, 2)
      paint_shapes(pen, cameo(is_man, variety))
    }
  }
}

fn paint_jumble(pen: Pen, kinds: [Kind]) {
  for index, kind in kinds {
    (column, row) = (F64(index % 4), F64(index / 4))
    tilt = F64(Int(kind) % 5 - 2) * 0.22
    paint_object(pen, kind, 44.0 + column * 47.0 + row * 12.0, 56.0 + row * 32.0, 80, tilt: tilt)
  }
}
