// The visitors at an opening, who rise into the bottom of the picture and talk.
import browser
import ./cameo { profile }
import ./scene { Item, Scene, height }
import ./shapes { Pen, paint_shapes }

const seconds_per_remark = 3.6
const bubble_width = 290.0

// Each visitor's distance from the left edge, and their size.
const places: List<(F64, F64)> = [(372, 1.3), (450, 1.05), (524, 1.25), (600, 1.1), (676, 1.4)]

pub fn paint_crowd(pen: Pen, scene: Scene) {
  if scene.crowd < 0.01 { return }
  for index, (x, size) in places {
    shuffle = 2.0 * (scene.seconds * 0.9 + F64(index) * 2.0).sin()
    pen.save()
    pen.translate(x + shuffle, height - 94.0 * size * scene.crowd)
    pen.scale(-size, size)
    pen.translate(-50, 0)

    // The lamp catches the edge of each face.
    shapes = profile(index % 2 == 1, index / 2 + 1)
    paint_shapes(pen, shapes, ink: "#d99c58")
    pen.translate(-1.2, 0.5)
    paint_shapes(pen, shapes, ink: "#0f0909")
    pen.restore()
  }

  if scene.pieces.is_empty() { return }
  turns = scene.seconds / seconds_per_remark
  turn = turns.floor().to_int() else return
  through = turns - turns.floor()
  pen.save()
  pen.global_alpha = scene.crowd * min(1.0, 12.0 * min(through, 1.0 - through))
  paint_bubble(pen, scene.pieces[turn % scene.pieces.size].item)
  pen.restore()
}

fn paint_bubble(pen: Pen, item: Item) {
  pen.translate(20, 110)
  pen.fill_style = "#f6ecd4"
  pen.begin_path()
  pen.round_rect(0, 0, bubble_width, 68, 12)
  pen.fill()
  pen.fill(Path2D("M244 66L296 96L272 66Z"))
  pen.text_align = :center
  pen.fill_style = "#6b5440"
  pen.font = "15px Palatino, Georgia, serif"
  pen.fill_text(item.name, bubble_width / 2.0, 24)
  pen.fill_style = "#24170d"
  pen.font = "italic 20px Palatino, Georgia, serif"
  pen.fill_text(item.remark, bubble_width / 2.0, 51, max_width: bubble_width - 20.0)
}
