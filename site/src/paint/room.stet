// The gallery's wall, lamp and glass case.
import browser
import ./scene { height, width }
import ./shapes { Pen, Shape, fill_oval, paint_shapes }

pub const floor_level = 440.0

const lamp: List<Shape> = [
  :line("#0d0908", 4, "M40 492L22 534M40 492L58 534M40 492V530"),
  :fill("#3a2c22", "M14 484L44 452L70 484L32 506Q14 504 14 484Z"),
  :line("#ffd98a40", 20, "M48 456L67 480"),
  :line("#fff3cf", 6, "M47 455L68 481"),
]

const plinth: List<Shape> = [
  :fill("#150d0bb0", "M82 226H294V438H82Z"),
  :fill("#3d261a", "M82 448H294V520H82Z"),
  :fill("#1f130e", "M294 448L312 434V500L294 520Z"),
  :fill("#6a222a", "M78 440L100 424H314L298 440Z"),
  :fill("#65422a", "M76 439H298L316 423V433L298 450H76Z"),
  :fill("#c39a4e", "M106 466H270V502H106Z"),
]

const glass: List<Shape> = [
  :fill("#d8f0ff12", "M82 226L102 212H312V424L294 438H82Z"),
  :fill("#ffffff0e", "M82 330L170 226H212L82 380ZM82 396L226 226H238L82 410Z"),
  :line("#d9b66e90", 1.6, "M82 438V226H294V438M82 226L102 212H312L294 226M312 212V424"),
]

pub fn paint_room(pen: Pen) {
  light = pen.create_radial_gradient(490, 240, 20, 470, 245, 380)
  light.add_color_stop(0, "#fbe6b4")
  light.add_color_stop(0.45, "#eec27c")
  light.add_color_stop(0.63, "#c98a48")
  light.add_color_stop(0.7, "#5c3426")
  light.add_color_stop(1, "#26171a")
  pen.fill_style = light
  pen.fill_rect(0, 0, width, height)
  pen.fill_style = "#4a24100a"
  for stripe in 0..20 { pen.fill_rect(stripe * 36, 0, 18, floor_level) }
  paint_floor(pen)
}

fn paint_floor(pen: Pen) {
  pen.fill_style = "#3a1c0e90"
  pen.fill_rect(0, floor_level, width, height - floor_level)
  pen.stroke_style = "#150a0650"
  pen.line_width = 1
  pen.begin_path()
  for board in -9..=9 {
    pen.move_to(360 + board * 40, floor_level)
    pen.line_to(360 + board * 66, height)
  }

  pen.stroke()
}

// The lettering on the wall.
pub data Caption { lead: Text, title: Text }

pub fn paint_caption(pen: Pen, caption: Caption) {
  pen.text_align = :left
  pen.fill_style = "#f0c67c"
  pen.font = "17px Palatino, Georgia, serif"
  pen.fill_text(caption.lead, 24, 40, max_width: 220)
  pen.font = "italic 32px Palatino, Georgia, serif"
  pen.fill_text(caption.title, 24, 76, max_width: 226)
}

pub fn paint_plinth(pen: Pen, plaque: Str) {
  paint_shapes(pen, plinth)
  pen.fill_style = "#2a190e"
  pen.font = "17px Palatino, Georgia, serif"
  pen.text_align = :center
  pen.fill_text(plaque, 188, 490, max_width: 150)
}

pub fn paint_glass(pen: Pen) { paint_shapes(pen, glass) }

pub fn paint_lamp(pen: Pen, seconds: F64) {
  beam = pen.create_radial_gradient(50, 470, 0, 50, 470, 430)
  beam.add_color_stop(0, "#ffe2a060")
  beam.add_color_stop(0.3, "#ffe2a018")
  beam.add_color_stop(1, "#ffe2a000")
  pen.fill_style = beam
  pen.fill(Path2D("M46 454L270 20L720 60V430L68 482Z"))
  paint_shapes(pen, lamp)
  paint_dust(pen, seconds)
}

// Each mote's path comes from its number and the time, so the dust needs no state.
fn paint_dust(pen: Pen, seconds: F64) {
  for index in 0..36 {
    mote = F64(index)
    distance = 90.0 + 13.0 * mote + 14.0 * (seconds * 0.23 + mote).sin()
    angle = -0.62 + 0.45 * (mote * 2.4 + seconds * 0.03).sin()
    pen.fill_style = "rgb(255 240 205 / {0.22 + 0.2 * (seconds * 0.8 + mote * 1.7).sin()})"
    fill_oval(pen, 50.0 + distance * angle.cos(), 470.0 + distance * angle.sin(), 1.1, 1.1)
  }
}
