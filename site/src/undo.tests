// The Undo button: what it takes back, where it stops, and where it and the focus stay.
import test_tabs { BrowserTab, css }
import ./playing {
  edited_save, exhibit, fill_case, in_case, make, moved_on, not_saved, note, open_box, open_game,
  other_tab_saves, pick, prodigy, prodigy_ids, resume, saved_text, scented_ids, start_bequest,
}
import ./pointing { is_on_screen, press_in_window }

with test_tabs

// This finds only what a screen reader would announce, and returns the newest.
fn said(tab: BrowserTab) -> Text? { tab.texts(css("[aria-live] .toast > span")).first() }

fn undo(tab: BrowserTab) -> Text? {
  tab.click("Undo")
  said(tab)
}

test "Undo takes back each object that was put in, until there's nothing to take back" {
  set_time_limit(120s)
  tab = open_game()
  expect tab.is_disabled("Undo")
  fill_case(tab, prodigy[..2])
  expect undo(tab) == "Undone: put in Stained shoes, 1922." and in_case(tab) == "1919"
  expect undo(tab) == "Undone: put in Medal, 1919." and in_case(tab) == ""
  expect tab.is_visible("Sixty objects, and room for six") and tab.is_disabled("Undo")
}

test "an object goes back to its place in the case, and the story and the shadow follow" {
  set_time_limit(120s)
  tab = open_game()
  fill_case(tab, prodigy)
  tab.click("Take out X-ray, 1933")
  pick(tab, "Birdcage, 1933")
  tab.click("Take out Medal, 1919")
  pick(tab, "Door key, 1916")
  expect tab.texts(css(".placard h2")) == ["Visitors see The Recluse"]
  expect undo(tab) == "Undone: put in Door key, 1916."
  expect undo(tab) == "Undone: took out Medal, 1919."
  expect undo(tab) == "Undone: put in Birdcage, 1933."
  expect undo(tab) == "Undone: took out X-ray, 1933."
  expect in_case(tab) == "1919 1922 1933 1941 1956 1960"
  expect tab.texts(css(".placard h2")) == ["Visitors see The Prodigy"]
  expect tab.texts(css(".fit")) == ["It explains 5 of 6 objects"]
  expect tab.attribute(css("#gallery"), "aria-label")
    == "A pile of objects, whose shadow on the wall is The Prodigy"
}

test "notes are taken back one at a time, and the open box stays open" {
  set_time_limit(120s)
  tab = open_game()
  for theme in ["Fame", "Defiance"] { note(tab, "1910s", theme) }
  pick(tab, "Red flag, 1956")
  for (words, first_note) in [
    ("Undone: put in Red flag, 1956.", "Defiance?"),
    ("Undone: your note on the 1910s.", "Fame?"),
    ("Undone: your note on the 1910s.", "no note"),
  ] {
    expect undo(tab) == words and tab.texts(css(".note"))[0] == first_note and in_case(tab) == ""
    expect open_box(tab) == "1950s"
  }

  // The open box's own field follows too.
  for theme in ["Exile", "not sure yet"] { note(tab, "1950s", theme) }
  expect undo(tab) == "Undone: your note on the 1950s." and tab.value(css("select")) == "exile"
}

test "a refused click isn't a move, a double click is two presses, and the result is saved" {
  set_time_limit(120s)
  tab = open_game()
  fill_case(tab, prodigy)
  pick(tab, "Cane, 1910")
  expect undo(tab) == "Undone: put in Empty purse, 1960."
  tab.double_click("Undo")
  expect in_case(tab) == "1919 1922 1933" and tab.is_enabled("Undo")
  tab.reload()
  expect in_case(tab) == "1919 1922 1933" and tab.is_disabled("Undo")
}

test "there's nothing to undo after starting a bequest, even one that changes nothing" {
  set_time_limit(120s)
  number = each("20", "1")
  tab = open_game()
  pick(tab, "Medal, 1919")
  if number == "1" { tab.click("Take out Medal, 1919") }
  start_bequest(tab, number)
  expect in_case(tab) == "" and tab.is_disabled("Undo")
}

test "Undo stops at a hint, which keeps its answer and its charge" {
  set_time_limit(120s)
  (question, left) =
    each(("What were these years about?", 4), ("Which story?", 3), ("What should I change?", 2))
  tab = open_game()
  resume(tab, scented_ids, 2, "arranging")
  note(tab, "1960s", "Fame")
  tab.click(question)
  expect tab.is_disabled("Undo")
  asked = tab.stored(:local, "game")
  make(tab, :take_out)
  expect undo(tab) == "Undone: took out Medal, 1919." and tab.is_disabled("Undo")
  expect tab.stored(:local, "game") == asked and tab.count(css(".answer")) == 1
  expect tab.is_visible("Signatures to spend: {left}")
}

test "Undo is only in the storeroom, and stops at an opening" {
  set_time_limit(120s)
  tab = open_game()
  resume(tab, prodigy_ids, 1, "arranging")
  for is_last in [false, true] {
    make(tab, :take_out)
    pick(tab, "Medal, 1919")
    tab.click("Open the doors")
    expect not tab.is_visible("Undo")
    tab.click(css(".opening > button"))
    if is_last { break }
    expect tab.is_disabled("Undo")
    make(tab, :take_out)
    expect undo(tab) == "Undone: took out Medal, 1919." and tab.is_disabled("Undo")
    expect tab.is_visible("Exhibition 3 of 3")
  }

  expect not tab.is_visible("Undo")
}

test "another tab's move leaves nothing to undo, even if that tab takes it back" {
  set_time_limit(120s)
  tab = open_game()
  other = open_game()
  fill_case(tab, prodigy[..2])
  expect tab.is_enabled("Undo") and other.is_disabled("Undo")
  pick(other, "X-ray, 1933")
  expect in_case(tab) == "1919 1922 1933" and tab.is_disabled("Undo")
  expect undo(other) == "Undone: put in X-ray, 1933." and other.is_disabled("Undo")
  expect in_case(tab) == "1919 1922" and tab.is_disabled("Undo")

  // A tab's own next move can be taken back, and no more than that.
  make(tab, :take_out)
  expect undo(tab) == "Undone: took out Medal, 1919." and tab.is_disabled("Undo")
}

test "a tab that only looks, or is out of sight for a while, leaves the moves to undo" {
  set_time_limit(120s)
  tab = open_game()
  pick(tab, "Medal, 1919")
  tab.hide()
  other = open_game()
  other.click(css(".carton", text: "1950s"))
  other.reload()
  tab.show()
  expect undo(tab) == "Undone: put in Medal, 1919." and in_case(other) == ""
}

test "in a tab that has fallen behind, Undo only catches up, however often it's pressed" {
  set_time_limit(120s)
  tab = open_game()
  fill_case(tab, prodigy[..2])
  newer = edited_save(tab, "[53,48]", "[53,48,30]")
  other_tab_saves(tab, newer, is_heard: false)
  if each(false, true) { tab.double_click("Undo") } else { tab.click("Undo") }
  expect in_case(tab) == "1919 1922 1933" and tab.stored(:local, "game") == newer
  expect tab.is_disabled("Undo") and tab.texts(css(".toast > span")) == [moved_on]
}

test "Undo overwrites no kind of move that it hasn't heard of" {
  set_time_limit(120s)
  tab = open_game()
  for (from, to) in [
    (`"guesses":[null`, `"guesses":["fame"`),
    (`"bequest":1`, `"bequest":20`),
    (`[],"phase":"arranging"`, `[[53,48,30,35,17,36]],"phase":"opening"`),
    (`"given":[]`, `"given":[{"question":"story","answer":"change_nothing","shown":[],"held":0}]`),
  ] {
    resume(tab, prodigy_ids[..5], 0, "arranging")
    pick(tab, "Empty purse, 1960")
    newer = edited_save(tab, from, to)
    other_tab_saves(tab, newer, is_heard: false)
    expect undo(tab) == moved_on and tab.stored(:local, "game") == newer
    expect tab.count(css(".undo:enabled")) == 0
  }
}

test "a move that only catches up isn't listed, and ends the list that there was" {
  set_time_limit(120s)
  tab = open_game()
  fill_case(tab, prodigy[..2])

  // The other tab made the very move that this one is about to try.
  other_tab_saves(tab, edited_save(tab, "[53,48]", "[48]"), is_heard: false)
  make(tab, :take_out)
  expect said(tab) == moved_on and in_case(tab) == "1922" and tab.is_disabled("Undo")
}

test "with storage full, Undo works with the usual warning, and is saved once there's room" {
  set_time_limit(120s)
  tab = open_game()
  fill_case(tab, prodigy[..2])
  tab.set_storage_full(true)
  pick(tab, "X-ray, 1933")
  pick(tab, "Pill bottle, 1941")
  expect undo(tab) == "Undone: put in Pill bottle, 1941." and in_case(tab) == "1919 1922 1933"
  expect tab.is_visible(not_saved)
  expect undo(tab) == "Undone: put in X-ray, 1933."
  tab.set_storage_full(false)
  expect undo(tab) == "Undone: put in Stained shoes, 1922."
  tab.reload()
  expect in_case(tab) == "1919"
}

test "Undo doesn't replace a damaged save until the player has been told" {
  set_time_limit(120s)
  is_heard = each(false, true)
  tab = open_game()
  fill_case(tab, prodigy[..2])
  tab.store(:local, "game", "Nives", is_heard: is_heard)
  if not is_heard { expect undo(tab) is none }
  expect tab.count(css(".loss p")) == 1
  expect in_case(tab) == "1919 1922" and tab.stored(:local, "game") == "Nives"
  expect undo(tab) == "Undone: put in Stained shoes, 1922." and tab.count(css(".loss p")) == 0
  expect tab.stored(:local, "game.unread") == "Nives"
  expect undo(tab) == "Undone: put in Medal, 1919."
}

test "moves that are heard of late leave nothing to undo, even if they cancel out" {
  set_time_limit(120s)
  tab = open_game()
  fill_case(tab, prodigy[..2])
  was = saved_text(tab)
  other_tab_saves(tab, edited_save(tab, "[53,48]", "[48]"), is_heard: false)
  other_tab_saves(tab, was, is_heard: true)
  expect tab.is_disabled("Undo")
}

// Whether the focus is by the case, where it can be seen.
fn is_focus_kept(tab: BrowserTab, width: Int, height: Int) -> Bool {
  tab.is_focused(css(".case .actions"))
    and is_on_screen(tab.bounding_box(css(":focus")), width, height)
}

test "on a phone, Undo stays in view, and Enter takes back sixty moves without losing the focus" {
  set_time_limit(240s)
  tab = open_game()
  tab.resize(390, 800)
  for _ in 0..60 { tab.click(css(".object b", text: "Medal, 1919")) }
  tab.focus("Undo")
  tab.scroll_by(css("body"), 0, 5000)
  last_tag = css(".objects li:last-child .tag")
  expect is_on_screen(tab.bounding_box(last_tag), 390, 800)
  for button in ["Undo", css(".open")] { expect is_on_screen(tab.bounding_box(button), 390, 800) }
  expect not tab.overflows_horizontally(css("html"))
  for press in 0..60 {
    expect tab.is_focused("Undo")
    tab.press("enter")
    expect in_case(tab) == if press % 2 == 0 { "1919" } else { "" }
  }

  expect tab.is_disabled("Undo") and is_focus_kept(tab, 390, 800)
  expect is_on_screen(tab.bounding_box(last_tag), 390, 800)
}

test "however Undo comes to be disabled, the focus stays by it, and another press does nothing" {
  set_time_limit(120s)
  cause = each("last press", "other tab", "catching up")
  tab = open_game()
  tab.resize(1280, 720)
  resume(tab, prodigy_ids, 0, "arranging")
  make(tab, :take_out)
  if cause != "last press" { pick(tab, "Medal, 1919") }
  tab.focus("Undo")
  match cause {
    "other tab" => note(open_game(), "1910s", "Fame")
    "catching up" => other_tab_saves(tab, edited_save(tab, "36,53]", "36,20]"), is_heard: false)
    else => {}
  }

  if cause != "other tab" { tab.press("space") }
  expect tab.is_disabled("Undo") and is_focus_kept(tab, 1280, 720)
  game = tab.stored(:local, "game")
  tab.press("enter")
  expect tab.stored(:local, "game") == game
  tab.press("tab")
  expect tab.is_focused("Open the doors")
}

test "Undo and the doors are in view with the case, and a press neither moves nor covers them" {
  set_time_limit(120s)
  (width, height) = each((390, 800), (1280, 720), (320, 640), (844, 390), (568, 320))
  tab = open_game()
  tab.resize(width, height)
  fill_case(tab, prodigy)
  for scroll in [-5000.0, 150.0, 250.0, 5000.0] {
    tab.scroll_by(css("body"), 0, scroll)
    if height > 560 and is_on_screen(tab.bounding_box(css(".case ul")), width, height) {
      for button in ["Undo", "Open the doors"] {
        expect is_on_screen(tab.bounding_box(button), width, height)
      }
    }
  }

  tab.hover("Undo")
  place = tab.bounding_box("Undo")
  for _ in 0..6 {
    tab.click("Undo")
    expect tab.bounding_box("Undo") == place
    for toast in tab.bounding_boxes(css(".toast")) {
      expect is_on_screen(toast, width, height)
        and not toast.overlaps(tab.bounding_box(css(".case")))
    }
  }

  expect in_case(tab) == "" and not tab.overflows_horizontally(css("html"))
}

test "at the foot of the page, a double click on Undo takes back two moves" {
  set_time_limit(120s)
  (width, height) = each((1536, 740), (1536, 750), (1920, 760), (1280, 720))
  tab = open_game()
  tab.resize(width, height)
  for below_top in [21.0, 41.0] {
    resume(tab, prodigy_ids, 0, "arranging")
    for name in ["X-ray, 1933", "Birdcage, 1933", "Medal, 1919", "Door key, 1916"] {
      pick(tab, name)
    }

    tab.scroll_by(css("body"), 0, 5000)
    button = tab.bounding_box("Undo")
    press_in_window(tab, :double_click, button.x + button.width / 2.0, button.y + below_top)
    expect in_case(tab) == "1919 1922 1941 1956 1960 1933" and tab.is_focused("Undo")
  }
}

// Taking these back changes the story's length. The last brings back the case that the answer was
// about, so that the answer loses its mark, and the page gets shorter.
const swaps: List<Text> = [
  "Scent bottle, 1972", "Pill bottle, 1941", "X-ray, 1933", "Birdcage, 1933", "Red flag, 1916",
  "Door key, 1916",
]

test "Undo stays where it's pressed in every layout, whatever each press changes" {
  set_time_limit(240s)
  (width, height) =
    each((1300, 739), (1536, 740), (901, 740), (1920, 600), (900, 561), (390, 800), (568, 300))
  tab = open_game()
  tab.resize(width, height)
  resume(tab, [20, 48, 30, 46, 17, 36], 2, "arranging")
  tab.click("What should I change?")
  note(tab, "1960s", "Defiance")
  for name in swaps { pick(tab, name) }
  for _ in swaps {
    // This is as near to the foot of the page as Undo can be seen.
    tab.scroll_by(css("body"), 0, 5000)
    tab.scroll_by(css("body"), 0, min(tab.bounding_box("Undo").y, 0.0))
    place = tab.bounding_box("Undo")
    press_in_window(tab, :click, place.x + 20.0, place.y + 20.0)
    expect tab.bounding_box("Undo") == place and tab.is_focused("Undo")
  }

  expect in_case(tab) == "1916 1922 1933 1972 1956 1960"
}
