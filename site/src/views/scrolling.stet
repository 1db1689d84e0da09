// Scrolling that the browser would get wrong, and the room that it needs at the foot of the page.
import browser

// The parts of the page that are measured here.
const whole_page = ".museum"
const both_columns = "main"
const picture_and_case = ".stage"
const whole_storeroom = ".storeroom"
const last_in_storeroom = ".hints"
const messages = ".toast, #notices > *"

// The pixels between two questions, and the least that's left round a new answer.
const gap = 6.0

// The storeroom is drawn at least this many pixels high.
pub var least_height = 0.0

// Makes a move without the button that was pressed sliding down, as it would if the page got
// shorter while it was scrolled to its foot.
pub fn keep_still(move: fn()) {
  await with_room(0.0, move, () => {})
}

// Makes a move that adds an answer, and shows it. `button` and `answer` are selectors.
pub fn show_answer(button: Str, answer: Str, move: fn()) {
  pressed = place_of(button) else return
  await with_room(F64(Window.size().1), move, () => scroll_to_answer(button, answer, pressed.top))
}

// Whatever the move draws, the page can stay where it is, or `scroll` can take it as much as
// `below` further down.
fn with_room(below: F64, move: fn(), scroll: fn()) {
  @least_height = height_needed(below)
  move()
  await next_draw()
  scroll()
  trim_room()
}

// Scrolling just far enough to show the answer could bring another question under the finger. So
// the button stays where it was pressed, if it can and the answer shows from there. Otherwise all
// of the questions go past that spot, and the answer takes the button's place.
fn scroll_to_answer(button: Str, newest: Str, pressed_at: F64) {
  drift = (place_of(button) else return).top - pressed_at
  var distance = drift
  if place_of(newest) is some(answer) {
    (top, bottom) = clear_span(answer)
    can_stay = window.scroll_y + drift > -gap
    if not can_stay or answer.top - drift < top or answer.bottom - drift > bottom {
      distance = answer.top - max(top, min(pressed_at, bottom - answer.height))
    }
  }

  window.scroll_by(top: distance, behavior: :instant)
}

// The part of the window's height that the case above and any messages below leave for an answer.
fn clear_span(answer: DOMRect) -> (F64, F64) {
  var top = 0.0, bottom = F64(Window.size().1)
  if place_of(picture_and_case) is some(stage) and stage.right > answer.left {
    top = max(top, stage.bottom)
  }

  for message in document.query_selector_all(messages) {
    bottom = min(bottom, message.get_bounding_client_rect().top)
  }

  (top + gap, bottom - gap)
}

// Where an element is in the window.
fn place_of(selector: Str) -> DOMRect? {
  document.query_selector(selector)?.get_bounding_client_rect()
}

// How high the storeroom has to be for the page to scroll this much further down than it is.
fn height_needed(below: F64) -> F64 {
  if window.scroll_y + below <= 0.0 { return 0.0 }
  storeroom = place_of(whole_storeroom) else return 0.0
  main = place_of(both_columns) else return 0.0
  page = place_of(whole_page) else return 0.0
  F64(Window.size().1) + below - storeroom.top - (page.bottom - main.bottom)
}

// Gives back the room that's out of sight or has been filled, which moves nothing.
fn trim_room() {
  needed = min(@least_height, height_needed(0.0))
  @least_height = if needed > filled_height() { needed } else { 0.0 }
}

// The page's height is rounded, hence the half pixel.
fn filled_height() -> F64 {
  storeroom = place_of(whole_storeroom) else return 0.0
  last = place_of(last_in_storeroom) else return 0.0
  last.bottom - storeroom.top + 0.5
}

task give_back_room {
  run while @least_height > 0.0

  loop {
    await Window.wait_for(["scroll", "resize"])
    trim_room()
  }
}

// A browser scrolls to what Tab reaches only if none of it shows, and this does the rest. It never
// scrolls to a button that's out of sight, since coming back from another window focuses that too.
pub fn show_all_of_focus() {
  focused = document.query_selector("button:focus-visible") else return
  place = focused.get_bounding_client_rect()
  if place.bottom > 0.0 and place.top < F64(Window.size().1) {
    focused.scroll_into_view(block: :nearest)
  }
}
