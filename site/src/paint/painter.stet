// Paints a whole frame of the gallery.
import browser
import ./drawings { paint_object }
import ./room
import ./scene { Scene, height, object_size, width }
import ./shapes { Pen }

// `stencil` is a second canvas, of the scene's own size, on which the shadow is put together.
pub fn paint_scene(pen: Pen, stencil: Pen, scene: Scene, name: Str) {
  scale = F64(pen.canvas.width) / width
  pen.set_transform(scale, 0, 0, scale, 0, 0)
  room.paint_room(pen)
  cut_stencil(stencil, scene)
  cast_shadow(pen, stencil, scale, 3)
  room.paint_plinth(pen, name)
  for piece in scene.pieces {
    paint_object(pen, piece.item.kind, piece.place.x, piece.place.y, object_size, tilt: piece.tilt)
  }

  room.paint_glass(pen)
  room.paint_lamp(pen, scene.seconds)
}

fn cut_stencil(pen: Pen, scene: Scene) {
  pen.clear_rect(0, 0, width, height)
  for piece in scene.pieces {
    (x, y) = (piece.shadow.x, piece.shadow.y)
    paint_object(pen, piece.item.kind, x, y, piece.shadow_size, tilt: piece.tilt, shade: "black")
  }
}

// Not every browser's canvas has a blur filter. So the stencil is drawn off the left edge, and only
// its drop shadow lands on the wall.
fn cast_shadow(pen: Pen, stencil: Pen, scale: F64, blur: F64) {
  pen.save()
  pen.shadow_color = "#231217e8"
  pen.shadow_blur = blur * scale
  pen.shadow_offset_x = width * scale
  pen.draw_image(stencil.canvas, -width, 0)
  pen.restore()
}
