// What's in view in the storeroom, in windows of every shape.
import test_tabs { BrowserTab, css, open_blank_tab, wait }
import ./playing { is_on_screen, resume, scented_ids, scrolled }

with test_tabs

const story = "Which story?"
const swap = "What should I change?"

fn open_touch_screen(width: Int, height: Int) -> BrowserTab {
  tab = open_blank_tab()
  tab.add_touch_screen()
  tab.set_frame_rate(1)
  tab.resize(width, height)
  tab.visit("/")
  tab
}

// Taps a point of the window. Tapping an element would scroll it into view, which a finger doesn't.
fn tap_at(tab: BrowserTab, x: F64, y: F64) {
  tab.finger_down(css("html"), x, y + scrolled(tab))
  tab.finger_up()
}

// Whether all of it is in the window, with nothing over it.
fn is_in_view(tab: BrowserTab, target: Str, width: Int, height: Int) -> Bool {
  box = tab.bounding_box(target)
  covers = tab.bounding_boxes(css(".stage, .loss .alert, .toast, #notices > *"))
  is_on_screen(box, width, height) and not covers.any(cover => cover.overlaps(box))
}

test "a hint that's bought at the foot of the page is shown, and the same spot buys no other" {
  set_time_limit(120s)
  (width, height) =
    each((852, 340), (844, 390), (863, 360), (800, 300), (568, 320), (390, 800), (1280, 720))
  tab = open_touch_screen(width, height)
  resume(tab, scented_ids, 2, "arranging")
  tab.scroll_by(css("body"), 0, 5000)
  button = tab.bounding_box(swap)
  for _ in 0..2 {
    tap_at(tab, button.x + button.width / 2.0, button.y + button.height / 2.0 + 10.0)
    answer = "Take out Medal, 1919, and put in Mask, 1919. Swaps left after that: 2."
    expect is_in_view(tab, css(".answer", text: answer), width, height)
    expect tab.is_visible("Signatures to spend: 2")
    wait(1.5s)
  }

  tab.tap(story)
  expect is_in_view(
    tab,
    css(".answer", text: "Aim for The Prodigy. Swaps needed: 3."),
    width,
    height,
  )
}

fn distance_scrolled_by(tab: BrowserTab, key: Str) -> F64 {
  before = scrolled(tab)
  tab.press(key)
  wait(1s)
  scrolled(tab) - before
}

test "on a phone that's on its side, Page Down and Space scroll half of the window" {
  set_time_limit(120s)
  tab = open_touch_screen(844, 390)
  for key in ["pagedown", "space"] { expect distance_scrolled_by(tab, key) >= 195.0 }
}

// Goes through the open box's objects with Tab, and back with Shift+Tab.
fn expect_objects_in_view(tab: BrowserTab, width: Int, height: Int) {
  count = tab.count(css(".object"))
  tab.focus(css("[role=tab][aria-selected=true]"))
  while tab.count(css(".object:focus")) == 0 { tab.press("tab") }
  for step in 1..2 * count {
    expect is_in_view(tab, css(".object:focus"), width, height)
    tab.press(if step < count { "tab" } else { "shift+tab" })
  }
}

test "each of the 1910s' objects is wholly in view when the keyboard reaches it" {
  set_time_limit(120s)
  (width, height) = each((852, 340), (683, 325), (390, 800))
  tab = open_touch_screen(width, height)
  expect_objects_in_view(tab, width, height)
  tab.scroll_by(css("body"), 0, 5000)
  expect is_on_screen(tab.bounding_box(css(".case")), width, height) == (height == 800)
}
