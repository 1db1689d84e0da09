// The large canvas, with the case and its shadow.
import browser
import ../game
import ../paint/figures
import ../paint/painter { paint_scene }
import ../paint/point { at }
import ../paint/room { Caption }
import ../paint/scene { Display, Item, Scene, find_in_pile }
import ../rules/life { ObjectId }
import ../rules/visitors { Reading, explains }
import ../rules/years { Decade, decade_name }
import ../viewing
import ../words/remarks { remark }

// After this many seconds, everything in a scene has come to rest.
const settling_time = 10.0

const double_press_time = 500ms

// The place in the pile that was pressed a moment ago.
var just_pressed: Int? = none

// `name` is what a screen reader says.
data Picture { display: Display, caption: Caption, name: Text }

live picture = match game.reading {
  none => empty_case()
  some(reading) if game.progress.phase != :finished => visitors_story(reading)
  some(_) if viewing.shows_might_have_been and game.might_have_been is some(objects) =>
    might_have_been(objects)
  some(reading) => real_decade(reading, viewing.decade)
}

fn empty_case() -> Picture {
  Picture {
    display: Display { items: [], figure: none, is_crowded: false },
    caption: Caption { lead: game.life.dancer.name, title: "Who was she?" },
    name: "An empty glass case, and a bare wall",
  }
}

fn visitors_story(reading: Reading) -> Picture {
  Picture {
    display: as_read(game.progress.shown, reading, is_crowded: game.progress.phase == :opening),
    caption: Caption { lead: game.life.dancer.name, title: reading.story.title },
    name: "A pile of objects, whose shadow on the wall is {reading.story.title}",
  }
}

fn might_have_been(objects: [ObjectId]) -> Picture {
  reading = game.life.reading_of(objects)
  Picture {
    display: as_read(objects, reading, is_crowded: false),
    caption: Caption { lead: reading.story.title, title: "What might have been" },
    name: "What might have been: a pile whose shadow on the wall is {reading.story.title}",
  }
}

// The wall shows her as she really was, and so no object is left lying beside her.
fn real_decade(reading: Reading, decade: Decade) -> Picture {
  theme = game.life.truth[decade]
  title = "{decade_name(decade)}: {theme.label}"
  Picture {
    display: Display {
      items: game.progress.shown.map(id => Item { ..item(id, reading), is_explained: true }),
      figure: figures.of_theme(theme),
      is_crowded: false,
    },
    caption: Caption { lead: "As she really was", title },
    name: "Her shadow as she really was in the {title}",
  }
}

// A pile, with the shadow of the story that visitors read into it.
fn as_read(pile: [ObjectId], reading: Reading, is_crowded: Bool) -> Display {
  Display {
    items: pile.map(id => item(id, reading)),
    figure: figures.of_story(reading.story),
    is_crowded,
  }
}

fn item(id: ObjectId, reading: Reading) -> Item {
  exhibit = game.life.exhibit(id)
  Item {
    id,
    kind: exhibit.kind,
    is_explained: explains(reading.story, exhibit),
    name: game.life.name_of(id),
    remark: remark(exhibit, reading),
  }
}

pub view Gallery() {
  // A click on the pile is a shortcut for the buttons below it, which the keyboard can reach.
  <div class="picture" role="presentation" on.click={take_from_pile(event)}>
    <canvas
      id="gallery"
      role="img"
      aria-label={@picture.name}
      on.mount={await animate(element)}
    ></canvas>
  </div>
}

fn take_from_pile(event: PointerEvent) {
  scale = scene.width / event.width
  index = find_in_pile(at(event.x * scale, event.y * scale), game.progress.shown.size) else return
  if index != @just_pressed { take_at(index) }
}

// The rest of a double click or tap would land on the object that slides into this one's place.
action take_at(index: Int) {
  restart if running

  game.take_out(game.progress.shown[index])
  @just_pressed = index
  await sleep(double_press_time)
  @just_pressed = none
}

fn animate(canvas: HTMLCanvasElement) {
  pen = canvas.get_context("2d") else return
  stencil = new_stencil() else return
  var current = Scene {}
  var last_frame = await Window.next_frame()
  loop {
    now = await Window.next_frame()
    if Window.matches_media("(prefers-reduced-motion: reduce)") {
      current = Scene {}
      current.advance(@picture.display, settling_time)
    } else {
      current.advance(@picture.display, (now - last_frame) / 1000.0)
    }

    last_frame = now
    fit_to_screen(canvas)
    paint_scene(
      pen,
      stencil,
      current,
      @picture.caption,
      "{game.life.dancer.born} – {game.life.dancer.died}",
    )
  }
}

fn new_stencil() -> CanvasRenderingContext2D? {
  canvas = document.create_element("canvas")
  canvas.width = scene.width
  canvas.height = scene.height
  canvas.get_context("2d")
}

fn fit_to_screen(canvas: HTMLCanvasElement) {
  pixels = (F64(canvas.client_width) * window.device_pixel_ratio).to_int_clamped(1, 1440)
  if canvas.width == pixels and canvas.height == pixels * 3 / 4 { return }
  canvas.width = pixels
  canvas.height = pixels * 3 / 4
}
