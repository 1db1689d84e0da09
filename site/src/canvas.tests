import test_tabs { BrowserTab, css, open_tab, wait }
import ./playing { fill_case, pick, prodigy, recluse }

with test_tabs

fn open_gallery() -> BrowserTab {
  tab = open_tab("/")
  tab.set_frame_rate(2)
  wait(2s)
  tab
}

// The scene is 720 units wide, whatever the size of the canvas.
fn scale_of(tab: BrowserTab) -> F64 { tab.bounding_box(css("#gallery")).width / 720.0 }

fn is_dark(tab: BrowserTab, x: F64, y: F64) -> Bool {
  tab.color_at(css("#gallery"), x * scale_of(tab), y * scale_of(tab)).r < 130
}

test "an object that's picked is painted in the case" {
  tab = open_gallery()
  expect is_dark(tab, 200, 420)
  pick(tab, "Medal, 1919")
  wait(3s)
  expect not is_dark(tab, 200, 420)
}

test "a click on the pile takes that object out, and one beside it takes nothing" {
  set_time_limit(120s)
  tab = open_gallery()
  fill_case(tab, prodigy)
  for x in [250.0, 500.0] {
    tab.point_at(css("#gallery"), x * scale_of(tab), 400.0 * scale_of(tab))
    tab.pointer_down()
    tab.pointer_up()
  }

  expect tab.texts(css(".case li button")) == ["1919", "1922", "1941", "1956", "1960"]
}

// Only the Prodigy has her head at the first point, and only the Recluse has a cat at the second.
fn shadows(tab: BrowserTab) -> (Bool, Bool) {
  wait(4s)
  (is_dark(tab, 520, 119), is_dark(tab, 352, 416))
}

test "the shadow is the figure that visitors see, and fades when the case is emptied" {
  set_time_limit(120s)
  tab = open_gallery()
  tab.set_reduced_motion(each(false, true))
  fill_case(tab, prodigy)
  expect shadows(tab) == (true, false)
  fill_case(tab, recluse)
  expect shadows(tab) == (false, true)
  expect tab.attribute(css("#gallery"), "aria-label")
    == "A pile of objects, whose shadow on the wall is The Recluse"
  fill_case(tab, [])
  expect shadows(tab) == (false, false)
}

test "only an object that the story can't explain keeps its own shadow" {
  set_time_limit(120s)
  tab = open_gallery()
  fill_case(tab, prodigy[..4])
  wait(4s)
  expect not is_dark(tab, 602, 412)
  pick(tab, "Newspaper, 1952")
  wait(4s)
  expect is_dark(tab, 602, 412)
}

test "visitors talk only while the doors are open" {
  set_time_limit(120s)
  tab = open_gallery()
  tab.set_reduced_motion(true)
  fill_case(tab, prodigy)
  tab.click("Open the doors")
  wait(1s)
  expect not is_dark(tab, 40, 120)
  tab.click("Back to the storeroom")
  wait(1s)
  expect is_dark(tab, 40, 120)
}

test "at the end, the shadow is who she really was in the chosen decade" {
  set_time_limit(120s)
  tab = open_gallery()
  fill_case(tab, prodigy)
  for _ in 0..3 {
    tab.click("Open the doors")
    tab.click(css(".opening > button"))
  }

  // The first point is on the rebel's flag, and the second is on the head of the pauper's mop.
  tab.click(css(".chapters li:first-child button"))
  wait(4s)
  expect is_dark(tab, 530, 60) and not is_dark(tab, 600, 425)
  tab.click(css(".when b", text: "Poverty"))
  wait(4s)
  expect not is_dark(tab, 530, 60) and is_dark(tab, 600, 425)
}
