// The large canvas, with the case and its shadow.
import browser
import ../game
import ../paint/figures
import ../paint/painter { paint_scene }
import ../paint/point { at }
import ../paint/room { Caption }
import ../paint/scene { Display, Item, Scene, find_in_pile }
import ../rules/life { ObjectId }
import ../rules/visitors { Reading, explains }
import ../rules/years { decade_name }
import ../viewing
import ../words/remarks { remark }

// After this many seconds, everything in a scene has come to rest.
const settling_time = 10.0

const double_press_time = 500ms

// The place in the pile that was pressed a moment ago.
var just_pressed: Int? = none

live imagined = if viewing.shows_might_have_been { game.might_have_been } else { none }
live pile = @imagined else game.progress.shown
live pile_reading = @imagined.map(objects => game.life.reading_of(objects)) else game.reading

// At the end, the wall shows her as she really was, one decade at a time.
live is_revealed = game.progress.phase == :finished and @imagined is none
live true_theme = game.life.truth[viewing.decade]
live true_caption = "{decade_name(viewing.decade)}: {@true_theme.label}"

live caption = match @pile_reading {
  some(_) if @is_revealed => Caption { lead: "As she really was", title: @true_caption }
  some(reading) if @imagined is not none => Caption {
    lead: reading.story.title,
    title: "What might have been",
  }
  some(reading) => Caption { lead: game.life.dancer.name, title: reading.story.title }
  none => Caption { lead: game.life.dancer.name, title: "Who was she?" }
}

live display = match @pile_reading {
  some(reading) => Display {
    items: @pile.map(id => item(id, reading)),
    figure: if @is_revealed {
      figures.of_theme(@true_theme)
    } else {
      figures.of_story(reading.story)
    },
    is_crowded: game.progress.phase == :opening,
  }
  none => Display { items: [], figure: none, is_crowded: false }
}

live description = match @pile_reading {
  some(_) if @is_revealed => "Her shadow as she really was in the {@true_caption}"
  some(reading) if @imagined is not none =>
    "What might have been: a pile whose shadow on the wall is {reading.story.title}"
  some(reading) => "A pile of objects, whose shadow on the wall is {reading.story.title}"
  none => "An empty glass case, and a bare wall"
}

pub view Gallery() {
  // A click on the pile is a shortcut for the buttons below it, which the keyboard can reach.
  <div class="picture" role="presentation" on.click={take_from_pile(event)}>
    <canvas
      id="gallery"
      role="img"
      aria-label={@description}
      on.mount={await animate(element)}
    ></canvas>
  </div>
}

fn item(id: ObjectId, reading: Reading) -> Item {
  exhibit = game.life.exhibit(id)
  Item {
    id,
    kind: exhibit.kind,
    is_explained: @is_revealed or explains(reading.story, exhibit),
    name: game.life.name_of(id),
    remark: remark(exhibit, reading),
  }
}

fn take_from_pile(event: PointerEvent) {
  scale = scene.width / event.width
  index = find_in_pile(at(event.x * scale, event.y * scale), game.progress.shown.size) else return
  if index != @just_pressed { take_at(index) }
}

// The rest of a double click or tap would land on the object that slides into this one's place.
action take_at(index: Int) {
  restart if running

  game.take_out(game.progress.shown[index])
  @just_pressed = index
  await sleep(double_press_time)
  @just_pressed = none
}

fn animate(canvas: HTMLCanvasElement) {
  pen = canvas.get_context("2d") else return
  stencil = new_stencil() else return
  var current = Scene {}
  var last_frame = await Window.next_frame()
  loop {
    now = await Window.next_frame()
    if Window.matches_media("(prefers-reduced-motion: reduce)") {
      current = Scene {}
      current.advance(@display, settling_time)
    } else {
      current.advance(@display, (now - last_frame) / 1000.0)
    }

    last_frame = now
    fit_to_screen(canvas)
    paint_scene(
      pen,
      stencil,
      current,
      @caption,
      "{game.life.dancer.born} – {game.life.dancer.died}",
    )
  }
}

fn new_stencil() -> CanvasRenderingContext2D? {
  canvas = document.create_element("canvas")
  canvas.width = scene.width
  canvas.height = scene.height
  canvas.get_context("2d")
}

fn fit_to_screen(canvas: HTMLCanvasElement) {
  pixels = (F64(canvas.client_width) * window.device_pixel_ratio).to_int_clamped(1, 1440)
  if canvas.width == pixels and canvas.height == pixels * 3 / 4 { return }
  canvas.width = pixels
  canvas.height = pixels * 3 / 4
}
