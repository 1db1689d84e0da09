// Paints a whole frame of the gallery.
import browser
import ./body { paint_body }
import ./crowd { paint_crowd }
import ./drawings { paint_object }
import ./room
import ./scene { Scene, footing, height, object_size, width }
import ./shapes { Pen, paint_shapes }

// The shadow runs along the floor from the plinth to her feet.
const floor_shadow = "M294 520Q440 476 570 440H400Q350 456 294 466Z"

// `stencil` is a second canvas, of the scene's own size, on which the shadow is put together.
pub fn paint_scene(pen: Pen, stencil: Pen, scene: Scene, caption: room.Caption, plaque: Str) {
  scale = F64(pen.canvas.width) / width
  pen.set_transform(scale, 0, 0, scale, 0, 0)
  room.paint_room(pen)
  room.paint_caption(pen, caption)
  cut_stencil(stencil, scene)
  cast_shadow(pen, stencil, scale, scene)
  room.paint_plinth(pen, plaque)
  for piece in scene.pieces {
    paint_object(pen, piece.item.kind, piece.place.x, piece.place.y, object_size, tilt: piece.tilt)
  }

  room.paint_glass(pen)
  room.paint_lamp(pen, scene.seconds)
  paint_crowd(pen, scene)
}

fn cut_stencil(pen: Pen, scene: Scene) {
  pen.clear_rect(0, 0, width, height)
  for piece in scene.pieces {
    (x, y) = (piece.shadow.x, piece.shadow.y)
    paint_object(pen, piece.item.kind, x, y, piece.shadow_size, tilt: piece.tilt, shade: "black")
  }

  pen.save()
  pen.global_alpha = 0.7
  pen.fill(Path2D(floor_shadow))
  pen.global_alpha = 1
  paint_figure(pen, scene)
  pen.restore()
}

fn paint_figure(pen: Pen, scene: Scene) {
  sway = 0.012 * (scene.seconds * 0.7).sin()
  breath = 0.004 * (scene.seconds * 1.5).sin()
  pen.transform(1, 0, sway, 1.0 + breath, footing.x, footing.y)
  paint_body(pen, scene.pose)
  pen.global_alpha = max(scene.costume, 0.0)
  paint_shapes(pen, scene.figure.props)
  if scene.figure.pupil is some(pupil) { paint_body(pen, pupil) }
}

// Not every browser's canvas has a blur filter. So the stencil is drawn off the left edge, and only
// its drop shadow lands on the wall.
fn cast_shadow(pen: Pen, stencil: Pen, scale: F64, scene: Scene) {
  pen.save()
  pen.global_alpha = scene.presence
  pen.shadow_color = "#231217e8"
  pen.shadow_blur = scene.blur * scale
  pen.shadow_offset_x = width * scale
  pen.draw_image(stencil.canvas, -width, 0)
  pen.restore()
}
