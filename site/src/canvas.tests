import test_tabs { BrowserTab, css, open_tab, wait }
import ./playing { fill_case, pick, prodigy }

with test_tabs

fn open_gallery() -> BrowserTab {
  tab = open_tab("/")
  tab.set_frame_rate(2)
  wait(2s)
  tab
}

// The scene is 720 units wide, whatever the size of the canvas.
fn scale_of(tab: BrowserTab) -> F64 { tab.bounding_box(css("#gallery")).width / 720.0 }

fn is_dark(tab: BrowserTab, x: F64, y: F64) -> Bool {
  tab.color_at(css("#gallery"), x * scale_of(tab), y * scale_of(tab)).r < 130
}

test "an object that's picked is painted in the case" {
  tab = open_gallery()
  expect is_dark(tab, 200, 420)
  pick(tab, "Medal, 1919")
  wait(3s)
  expect not is_dark(tab, 200, 420)
}

test "a click on the pile takes that object out, and one beside it takes nothing" {
  tab = open_gallery()
  fill_case(tab, prodigy)
  for x in [250.0, 500.0] {
    tab.point_at(css("#gallery"), x * scale_of(tab), 400.0 * scale_of(tab))
    tab.pointer_down()
    tab.pointer_up()
  }

  expect tab.texts(css(".case li button")) == ["1919", "1922", "1941", "1956", "1960"]
}
