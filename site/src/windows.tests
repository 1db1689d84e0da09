// What's in view in the storeroom, in windows of every shape.
import test_tabs { BrowserTab, css, open_blank_tab, wait }
import ./playing { resume, scented_ids }
import ./pointing { is_on_screen, press_in_window, scrolled }

with test_tabs

const story = "Which story?"
const swap = "What should I change?"

fn open_touch_screen(width: Int, height: Int) -> BrowserTab {
  tab = open_blank_tab()
  tab.add_touch_screen()
  tab.set_frame_rate(1)
  tab.resize(width, height)
  tab.visit("/")
  tab
}

// Whether all of it is in the window, with nothing over it.
fn is_in_view(tab: BrowserTab, target: Str, width: Int, height: Int) -> Bool {
  box = tab.bounding_box(target)
  covers = tab.bounding_boxes(css(".stage, .loss .alert, .toast, #notices > *"))
  is_on_screen(box, width, height) and not covers.any(cover => cover.overlaps(box))
}

test "a hint that's bought at the foot of the page is shown, and the same spot buys no other" {
  set_time_limit(120s)
  (width, height) =
    each((852, 340), (844, 390), (863, 360), (800, 300), (568, 320), (390, 800), (1280, 720))
  tab = open_touch_screen(width, height)
  resume(tab, scented_ids, 2, "arranging")
  tab.scroll_by(css("body"), 0, 5000)
  button = tab.bounding_box(swap)
  for _ in 0..2 {
    press_in_window(tab, :tap, button.x + button.width / 2.0, button.y + button.height / 2.0 + 10.0)
    answer = "Take out Medal, 1919, and put in Mask, 1919. Swaps left after that: 2."
    expect is_in_view(tab, css(".answer", text: answer), width, height)
    expect tab.is_visible("Signatures to spend: 2")
    wait(1.5s)
  }

  tab.tap(story)
  expect is_in_view(
    tab,
    css(".answer", text: "Aim for The Prodigy. Swaps needed: 3."),
    width,
    height,
  )
}

fn distance_scrolled_by(tab: BrowserTab, key: Str) -> F64 {
  before = scrolled(tab)
  tab.press(key)
  wait(1s)
  scrolled(tab) - before
}

test "on a phone that's on its side, Page Down and Space scroll half of the window" {
  set_time_limit(120s)
  tab = open_touch_screen(844, 390)
  for key in ["pagedown", "space"] { expect distance_scrolled_by(tab, key) >= 195.0 }
}

// Goes through the open box's objects with Tab, and back with Shift+Tab.
fn expect_objects_in_view(tab: BrowserTab, width: Int, height: Int) {
  count = tab.count(css(".object"))
  tab.focus(css("[role=tab][aria-selected=true]"))
  while tab.count(css(".object:focus")) == 0 { tab.press("tab") }
  for step in 1..2 * count {
    expect is_in_view(tab, css(".object:focus"), width, height)
    tab.press(if step < count { "tab" } else { "shift+tab" })
  }
}

test "each of the 1910s' objects is wholly in view when the keyboard reaches it" {
  set_time_limit(120s)
  (width, height) = each((852, 340), (683, 325), (390, 800))
  tab = open_touch_screen(width, height)
  expect_objects_in_view(tab, width, height)
  tab.scroll_by(css("body"), 0, 5000)
  expect is_on_screen(tab.bounding_box(css(".case")), width, height) == (height == 800)
}

// The narrowest and the widest of each layout, as short as that layout comes, and some usual ones.
const windows: List<(Int, Int)> = [
  (568, 300), (900, 300), (900, 560), (568, 561), (900, 561), (901, 300), (1920, 300), (320, 640),
  (768, 1024), (1536, 740),
]

// The top of the part of the window that the case leaves for the storeroom.
fn clear_from(tab: BrowserTab) -> F64 {
  (stage, storeroom) = (tab.bounding_box(css(".stage")), tab.bounding_box(css(".storeroom")))
  if stage.x + stage.width <= storeroom.x { 0.0 } else { max(stage.y + stage.height, 0.0) }
}

// Taps a question twice, after scrolling it as near as the page allows to one end of the clear
// part.
fn tap_twice(tab: BrowserTab, question: Str, is_at_top: Bool, width: Int, height: Int) {
  tab.scroll_by(css("body"), 0, 5000)
  wanted = if is_at_top { clear_from(tab) - 20.0 } else { F64(height) - 22.0 }
  tab.scroll_by(css("body"), 0, tab.bounding_box(question).y - wanted)
  button = tab.bounding_box(question)
  for _ in 0..2 {
    press_in_window(tab, :tap, button.x + 30.0, button.y + if is_at_top { 32.0 } else { 10.0 })
    expect tab.count(css(".answer")) == 1
    expect is_in_view(tab, css("#answers li"), width, height)
    wait(1.5s)
  }
}

test "wherever a question is tapped, its answer is in view, and the same spot buys no other" {
  set_time_limit(240s)
  (width, height) = each(windows)
  tab = open_touch_screen(width, height)
  resume(tab, scented_ids, 2, "arranging")
  unspent = tab.stored(:local, "game")
  tab.click(css(".carton", text: "1960s"))
  for (question, left) in [("What were these years about?", 4), (story, 3), (swap, 2)] {
    for is_at_top in [true, false] {
      tap_twice(tab, question, is_at_top, width, height)
      expect tab.is_visible("Signatures to spend: {left}")
      tab.store(:local, "game", unspent)
    }
  }
}

test "an answer isn't hidden by what Undo said, or by the warning that it couldn't be saved" {
  set_time_limit(120s)
  (width, height) = each((568, 300), (900, 561), (390, 800), (1280, 720))
  tab = open_touch_screen(width, height)
  resume(tab, scented_ids, 2, "arranging")
  tab.click("Take out Medal, 1919")
  tab.click("Undo")
  for question in [story, swap] {
    tab.set_storage_full(question == swap)
    tab.press_in(question, "enter")
    expect tab.count(css(".toast")) == 1
    expect is_in_view(tab, css("#answers li:first-child"), width, height)
  }
}

// Bequest 2's 1950s have an object as tall as any in the first seventy bequests.
test "in any window, the keyboard pages by half of the clear part, and shows each object whole" {
  set_time_limit(240s)
  (width, height) = each(windows)
  tab = open_touch_screen(width, height)
  resume(tab, scented_ids, 2, "arranging", bequest: 2)
  tab.scroll_by(css("body"), 0, 5000)
  (foot, clear) = (scrolled(tab), F64(height) - clear_from(tab))
  for key in ["pagedown", "space"] {
    tab.scroll_by(css("body"), 0, -5000)
    expect distance_scrolled_by(tab, key) >= min(clear / 2.0, foot)
  }

  tab.click(css(".carton", text: "1950s"))
  expect_objects_in_view(tab, width, height)
}

test "in the smallest window, neither notice covers the object that the keyboard reaches" {
  set_time_limit(120s)
  tab = open_touch_screen(568, 300)
  tab.click(css(".object b", text: "Cane, 1910"))
  if each(true, false) {
    tab.store(:local, "game", "Nives")
  } else {
    tab.set_storage_full(true)
    tab.click(css(".object b", text: "Medal, 1919"))
  }

  expect tab.count(css(".loss .alert, #notices > *")) == 1
  expect_objects_in_view(tab, 568, 300)
}

test "an object in the case is wholly in view when Tab reaches it" {
  set_time_limit(120s)
  tab = open_touch_screen(844, 300)
  resume(tab, scented_ids, 0, "arranging")
  tab.focus("Another dancer")
  for _ in 0..6 {
    tab.press("tab")
    expect is_on_screen(tab.bounding_box(css(".case li :focus")), 844, 300)
  }
}

test "the room that was made for an answer goes once it's out of sight" {
  set_time_limit(120s)
  tab = open_touch_screen(568, 300)
  resume(tab, scented_ids, 2, "arranging")
  tap_twice(tab, story, false, 568, 300)
  tab.scroll_by(css("body"), 0, -5000)
  wait(1s)
  (hints, storeroom) = (tab.bounding_box(css(".hints")), tab.bounding_box(css(".storeroom")))
  expect hints.y + hints.height == storeroom.y + storeroom.height
}

// Settling the open box's note, or ending the notice of a lost game, pulls the questions upward.
test "the same spot buys nothing more in a window that's too tall to scroll" {
  set_time_limit(120s)
  tab = open_touch_screen(1000, 1700)
  resume(tab, scented_ids, 2, "arranging")
  tab.click(css(".carton", text: "1960s"))
  if each(false, true) { tab.store(:local, "game", "Nives") }

  tap_twice(tab, "What were these years about?", true, 1000, 1700)
}
