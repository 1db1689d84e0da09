// Helpers for page tests that go by places in the window. Pointing at an element would first scroll
// it into view, which a person's hand doesn't, so these point at the page itself.
import test_tabs { BoundingBox, BrowserTab, css }

pub type Gesture = click | double_click | tap | double_tap

// Presses a point of the window, wherever the page is scrolled to.
pub fn press_in_window(tab: BrowserTab, gesture: Gesture, x: F64, y: F64) {
  press_within(tab, css("html"), gesture, x, y + scrolled(tab))
}

// Presses a point of an element, which may scroll the page.
pub fn press_within(tab: BrowserTab, target: Str, gesture: Gesture, x: F64, y: F64) {
  match gesture {
    :click => {
      tab.point_at(target, x, y)
      tab.pointer_down()
      tab.pointer_up()
    }
    :double_click => {
      tab.point_at(target, x, y)
      tab.double_click(target)
    }
    :tap | :double_tap => for _ in 0..if gesture == :tap { 1 } else { 2 } {
      tab.finger_down(target, x, y)
      tab.finger_up()
    }
  }
}

pub fn is_on_screen(box: BoundingBox, width: Int, height: Int) -> Bool {
  box.x >= 0.0
    and box.y >= 0.0
    and box.x + box.width <= F64(width)
    and box.y + box.height <= F64(height)
}

// How far down the page has been scrolled.
pub fn scrolled(tab: BrowserTab) -> F64 { -tab.bounding_box(css("html")).y }
