// What happens to a saved game that can't be read.
import test_tabs { BrowserTab, css, open_blank_tab, role, wait }
import ./playing { pick }

with test_tabs

const notice = "Your saved game couldn't be read, so this is a new one."
const cut_off = `{"bequest":42,"curation":{"shown":[1,2`

fn open_with(saved: Str?) -> BrowserTab {
  tab = open_blank_tab()
  tab.set_frame_rate(1)
  tab.store(:local, "game", saved)
  tab.visit("/")
  tab
}

test "a save that was cut off is announced until the first move, and its text is kept" {
  set_time_limit(120s)
  tab = open_with(cut_off)
  expect tab.is_visible("Nives Morpurgo, dancer, 1903–1990") and tab.count(css(".vacant")) == 6
  expect tab.is_visible(notice)
  wait(1m)
  expect tab.is_visible(notice)
  pick(tab, "Medal, 1919")
  expect not tab.is_visible(notice)
  expect tab.stored(:local, "game.unread") == cut_off
  tab.reload()
  expect tab.texts(css(".case li button")) == ["1919"]
  expect not tab.is_visible(notice)
}
