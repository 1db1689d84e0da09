// What becomes of moves that couldn't be saved, once another tab moves or there's room again.
import test_tabs { BrowserTab, css, open_tab }
import ./playing { fill_case, note, pick, prodigy, resume, scented_ids }

with test_tabs

const moved_on = "This game has moved on in another tab, so have another look."
const warning = "Your changes couldn't be saved on this device."

fn open_game(browser: Str = "tab") -> BrowserTab {
  tab = open_tab("/", browser: browser)
  tab.set_frame_rate(1)
  tab
}

fn in_case(tab: BrowserTab) -> Text { tab.texts(css(".case li button")).join(" ") }

fn pick_unsaved(tab: BrowserTab, name: Str) {
  tab.set_storage_full(true)
  pick(tab, name)
  expect tab.is_visible(warning)
  tab.set_storage_full(false)
}

fn copy_save(from: BrowserTab, to: BrowserTab, is_heard: Bool) {
  to.store(:local, "game", from.stored(:local, "game"), is_heard: is_heard)
}

test "a tab gives up its unsaved move for another tab's, and saves its own from then on" {
  set_time_limit(120s)
  first = open_game()
  fill_case(first, prodigy[..2])
  second = open_game()
  pick_unsaved(second, "X-ray, 1933")
  second.click("Dismiss")
  pick(first, "Door key, 1916")
  expect in_case(second) == "1919 1922 1916" and second.is_disabled("Undo")
  expect first.is_enabled("Undo")
  pick(second, "Pill bottle, 1941")
  for tab in [first, second] {
    expect in_case(tab) == "1919 1922 1916 1941"
    tab.reload()
    expect in_case(tab) == "1919 1922 1916 1941"
  }
}

test "with an unsaved move and no word of another tab's, a click or Undo only catches up" {
  set_time_limit(120s)
  (other, tab) = (open_game(), open_game(browser: "frozen"))
  fill_case(other, prodigy[..2])
  copy_save(other, tab, true)
  pick_unsaved(tab, "X-ray, 1933")
  pick(other, "Door key, 1916")
  copy_save(other, tab, false)
  if each(false, true) { tab.click("Undo") } else { pick(tab, "Pill bottle, 1941") }
  expect tab.texts(css(".toast > span")) == [moved_on]
  expect in_case(tab) == "1919 1922 1916" and tab.is_disabled("Undo")
  expect tab.stored(:local, "game") == other.stored(:local, "game")
  pick(tab, "Pill bottle, 1941")
  tab.reload()
  expect in_case(tab) == "1919 1922 1916 1941"
}

test "a tab with an unsaved note can't spend the signatures that another has spent" {
  set_time_limit(120s)
  is_heard = each(true, false)
  (other, tab) = (open_game(), open_game(browser: "frozen"))
  for it in [other, tab] { resume(it, scented_ids, 2, "arranging") }
  tab.set_storage_full(true)
  note(tab, "1960s", "Love")
  tab.set_storage_full(false)
  for question in ["What should I change?", "Which story?"] { other.click(question) }
  copy_save(other, tab, is_heard)
  if not is_heard { tab.click("What were these years about?") }
  expect tab.texts(css(".answer")) == [
    "Aim for The Prodigy. Swaps needed: 3.",
    "Take out Medal, 1919, and put in Mask, 1919. Swaps left after that: 2.",
  ]
  expect tab.is_visible("Signatures to spend: 0") and tab.texts(css(".note"))[5] == "no note"
  expect tab.is_disabled("What were these years about?")
}

test "with no other tab, unsaved moves are saved with the next one" {
  set_time_limit(120s)
  tab = open_game()
  fill_case(tab, prodigy[..2])
  for name in prodigy[2..4] { pick_unsaved(tab, name) }
  pick(tab, "Red flag, 1956")
  tab.reload()
  expect in_case(tab) == "1919 1922 1933 1941 1956"
}
