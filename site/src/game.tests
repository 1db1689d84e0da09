// A tab that was frozen, or is a moment behind, shows a game that another tab has moved on from.
import test_tabs { BrowserTab, css, open_tab }
import ./playing { Move, make, moved_on, not_saved, other_tab_saves, prodigy_ids, resume }
import ./rules/curation { Curation }

fn saved_game(number: BequestNumber, ids: [Int], held: Size) -> Saved {
  var played = Curation()
  for id in ids { _ = played.put_in(id) }
  for _ in 0..held {
    played.open()
    played.close()
  }

  Saved { bequest: number, curation: played }
}

fn stored_game(tab: BrowserTab) -> Saved? { json.try_decode<Saved>(try tab.stored(:local, "game")) }

test "a tab that's behind doesn't spend the last exhibition on a case that it isn't showing"
    with test_tabs {
  set_time_limit(120s)
  tab = open_tab("/")
  resume(tab, prodigy_ids, 0, "arranging")
  newer = saved_game(1, [0, 1, 2, 3, 4, 5], 2)
  other_tab_saves(tab, json.encode(newer), is_heard: false)
  tab.click("Open the doors")
  expect stored_game(tab) == newer
  expect tab.is_visible(moved_on)

  // It has caught up now.
  expect tab.texts(css(".round")) == ["Exhibition 3 of 3"]
  tab.click("Open the doors")
  expect tab.is_visible("Opening night")
}

test "each move changes the game that the tab is showing, and never another dancer's"
    with test_tabs {
  set_time_limit(120s)
  move = each(Move.all)
  var seen = saved_game(1, prodigy_ids[..if move == :put_in { 5 } else { 6 }], Int(move == :ask))
  if move == :close { seen.curation.open() }
  tab = open_tab("/")
  for number in 1..=2 {
    tab.store(:local, "game", json.encode(seen))
    tab.reload()
    newest = Saved { ..seen, bequest: number }
    other_tab_saves(tab, json.encode(newest), is_heard: false)
    make(tab, move)
    expect (stored_game(tab) == newest) == (number == 2)
  }
}

test "a game that can't be saved goes on, and is saved once there's room" with test_tabs {
  set_time_limit(120s)
  tab = open_tab("/")
  resume(tab, prodigy_ids, 0, "arranging")
  tab.set_storage_full(true)
  make(tab, :open)
  expect tab.is_visible(not_saved)
  make(tab, :close)
  make(tab, :open)
  tab.set_storage_full(false)
  make(tab, :close)
  expect stored_game(tab) == saved_game(1, prodigy_ids, 2)
}
