// Drawings are lists of shapes, so that the same one can be painted in color or as a shadow.
import browser
import math { tau }

pub type Pen = CanvasRenderingContext2D

// A path is written as it is in SVG.
pub type Shape =
  | fill(color: Text, path: Text)
  | line(color: Text, width: F64, path: Text)
  | oval(color: Text, x: F64, y: F64, radius_x: F64, radius_y: F64)

// Paints the shapes in their own colors, or all in `ink`.
pub fn paint_shapes(pen: Pen, shapes: [Shape], ink: Str? = none) {
  pen.line_cap = :round
  pen.line_join = :round
  for shape in shapes {
    match shape {
      :fill(color, path) => {
        pen.fill_style = ink else color
        pen.fill(Path2D(path))
      }
      :line(color, width, path) => {
        pen.stroke_style = ink else color
        pen.line_width = width
        pen.stroke(Path2D(path))
      }
      :oval(color, x, y, radius_x, radius_y) => {
        pen.fill_style = ink else color
        fill_oval(pen, x, y, radius_x, radius_y)
      }
    }
  }
}

pub fn fill_oval(pen: Pen, x: F64, y: F64, radius_x: F64, radius_y: F64) {
  pen.begin_path()
  pen.ellipse(x, y, radius_x, radius_y, 0, 0, tau)
  pen.fill()
}
