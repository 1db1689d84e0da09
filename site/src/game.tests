// A tab that was frozen, or is a moment behind, shows a game that another tab has moved on from.
import test_tabs { BrowserTab, css, open_tab }
import ./playing { prodigy_ids, resume }

with test_tabs

fn saved_game(number: BequestNumber, ids: [Int], held: Size) -> Saved {
  var played = Curation()
  for id in ids { _ = played.put_in(id) }
  for _ in 0..held {
    played.open()
    played.close()
  }

  Saved { bequest: number, curation: played }
}

fn save_unheard(tab: BrowserTab, newer: Saved) {
  tab.store(:local, "game", json.encode(newer), is_heard: false)
}

fn stored_game(tab: BrowserTab) -> Saved? { json.try_decode<Saved>(try tab.stored(:local, "game")) }

test "a tab that's behind doesn't spend the last exhibition on a case that it isn't showing" {
  set_time_limit(120s)
  tab = open_tab("/")
  resume(tab, prodigy_ids, 0, "arranging")
  newer = saved_game(1, [0, 1, 2, 3, 4, 5], 2)
  save_unheard(tab, newer)
  tab.click("Open the doors")
  expect stored_game(tab) == newer
  expect tab.is_visible("This game has moved on in another tab, so have another look.")

  // It has caught up now.
  expect tab.texts(css(".round")) == ["Exhibition 3 of 3"]
  tab.click("Open the doors")
  expect tab.is_visible("Opening night")
}
