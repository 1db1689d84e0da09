// Scrolling that the browser would get wrong, and the room that it needs at the foot of the page.
import browser

// The storeroom is drawn at least this many pixels high.
pub var least_height = 0.0

// Where an element is in the window.
pub fn place_of(selector: Str) -> DOMRect? {
  document.query_selector(selector)?.get_bounding_client_rect()
}

// How high the storeroom has to be for the page to scroll this much further down than it is.
fn height_needed(below: F64) -> F64 {
  if window.scroll_y + below <= 0.0 { return 0.0 }
  storeroom = place_of(".storeroom") else return 0.0
  main = place_of("main") else return 0.0
  page = place_of(".museum") else return 0.0
  F64(Window.size().1) + below - storeroom.top - (page.bottom - main.bottom)
}

// Whatever is drawn next, the page can stay where it is, or scroll this much further down.
pub fn keep_room(below: F64) { @least_height = height_needed(below) }

// Gives back the room that's out of sight or has been filled, which moves nothing.
pub fn trim_room() {
  needed = min(@least_height, height_needed(0.0))
  @least_height = if needed > filled_height() { needed } else { 0.0 }
}

// The hints come last in the storeroom. The page's height is rounded, hence the half pixel.
fn filled_height() -> F64 {
  storeroom = place_of(".storeroom") else return 0.0
  hints = place_of(".hints") else return 0.0
  hints.bottom - storeroom.top + 0.5
}

task give_back_room {
  run while @least_height > 0.0

  loop {
    await Window.wait_for(["scroll", "resize"])
    trim_room()
  }
}

// A browser scrolls to what Tab reaches only if none of it shows, and this does the rest. It never
// scrolls to a button that's out of sight, since coming back from another window focuses that too.
pub fn show_all_of_focus() {
  focused = document.query_selector("button:focus-visible") else return
  place = focused.get_bounding_client_rect()
  if place.bottom > 0.0 and place.top < F64(Window.size().1) {
    focused.scroll_into_view(block: :nearest)
  }
}
