// Tabs share one game. One that was frozen, or is a moment behind, shows a game that another has
// moved on from. What that means for Undo and for hints is in undo.tests and hints.tests.
import json
import test_tabs { css, open_tab }
import ./playing {
  Move, fill_case, game_after, in_case, make, moved_on, open_box, open_game, other_tab_saves, pick,
  prodigy, prodigy_ids, resume, saved_game, start_bequest,
}
import ./rules/saved { Saved }

with test_tabs

test "a second tab follows the first, and shares its three exhibitions" {
  set_time_limit(120s)
  tab = open_tab("/")
  other = open_tab("/")
  fill_case(tab, prodigy)
  other.click("Open the doors")
  tab.click("Back to the storeroom")
  expect other.is_visible("Exhibition 2 of 3")
}

test "each tab has its own open box, and only the one that starts a bequest goes to the first" {
  set_time_limit(120s)
  (tab, other) = (open_game(), open_game())
  tab.click(css(".carton", text: "1950s"))
  pick(other, "X-ray, 1933")
  expect in_case(tab) == "1933" and open_box(tab) == "1950s"
  start_bequest(tab, "99999")
  expect open_box(tab) == "1910s" and open_box(other) == "1930s"
  other.reload()
  expect open_box(other) == "1910s"
}

test "a tab that's behind doesn't spend the last exhibition on a case that it isn't showing" {
  set_time_limit(120s)
  tab = open_tab("/")
  resume(tab, prodigy_ids, 0, "arranging")
  newer = game_after(1, [0, 1, 2, 3, 4, 5], 2)
  other_tab_saves(tab, json.encode(newer), is_heard: false)
  tab.click("Open the doors")
  expect saved_game(tab) == newer
  expect tab.is_visible(moved_on)

  // It has caught up now.
  expect tab.texts(css(".round")) == ["Exhibition 3 of 3"]
  tab.click("Open the doors")
  expect tab.is_visible("Opening night")
}

test "each move changes the game that the tab is showing, and never another dancer's" {
  set_time_limit(120s)
  move = each(Move.all)
  var seen = game_after(1, prodigy_ids[..if move == :put_in { 5 } else { 6 }], Int(move == :ask))
  if move == :close { seen.curation.open() }
  tab = open_tab("/")
  for number in 1..=2 {
    tab.store(:local, "game", json.encode(seen))
    tab.reload()
    newest = Saved { ..seen, bequest: number }
    other_tab_saves(tab, json.encode(newest), is_heard: false)
    make(tab, move)
    expect (saved_game(tab) == newest) == (number == 2)
  }
}
