// What happens to a saved game that can't be read.
import test_tabs { BrowserTab, css, open_blank_tab, open_tab, wait }
import ./playing { Move, in_case, make, other_tab_saves, pick, prodigy_ids, resume, start_bequest }
import ./pointing { is_on_screen }

with test_tabs

const notice = "Your saved game couldn't be read, so this is a new one."

const later_notice =
  "Your saved game couldn't be read, so this tab is going on with the one that it had."

const cut_off = `{"bequest":42,"curation":{"shown":[1,2`

fn open_with(saved: Str?) -> BrowserTab {
  tab = open_blank_tab()
  tab.set_frame_rate(1)
  tab.store(:local, "game", saved)
  tab.visit("/")
  tab
}

test "a save that was cut off is announced until the first move, and its text is kept" {
  set_time_limit(120s)
  tab = open_with(cut_off)
  expect tab.is_visible("Nives Morpurgo, dancer, 1903–1990") and tab.count(css(".vacant")) == 6
  expect tab.is_visible(notice)
  wait(1m)
  expect tab.is_visible(notice)
  pick(tab, "Medal, 1919")
  expect not tab.is_visible(notice)
  expect tab.stored(:local, "game.unread") == cut_off
  tab.reload()
  expect tab.texts(css(".case li button")) == ["1919"]
  expect not tab.is_visible(notice)
}

const unreadable: List<Text> = [
  "",
  "null",
  "Nives",
  `{"bequest":0}`,
  `{"bequest":100000}`,
  `{"bequest":"42"}`,
  `{"guesses":["fame"]}`,
  `{"curation":{"shown":[3,3],"exhibitions":[],"phase":"arranging"}}`,
  `{"curation":{"shown":[],"exhibitions":[],"phase":"dancing"}}`,
  `{"curation":{"shown":[64],"exhibitions":[],"phase":"finished"}}`,
]

test "every kind of unreadable save gives a fresh game, with a notice whose dismissal saves nothing" {
  set_time_limit(120s)
  saved = each(unreadable)
  tab = open_with(saved)
  expect tab.is_visible(notice)
  tab.press_in("Dismiss", "enter")
  expect not tab.is_visible(notice) and tab.is_focused(css("#dancer"))
  expect tab.stored(:local, "game") == saved
  pick(tab, "Medal, 1919")
  expect in_case(tab) == "1919"
}

// The last two have a field from some other version, and an earlier case that can't have been.
const readable: List<Text?> = [
  none,
  `{}`,
  `{"bequest":76}`,
  `{"bequest":99999}`,
  `{"bequest":2,"volume":11}`,
  `{"curation":{"shown":[],"exhibitions":[[64,64,64,64,64,64]],"phase":"arranging"}}`,
]

test "a first visit or a readable save is never called lost, whatever was lost before it" {
  set_time_limit(120s)
  tab = open_with(cut_off)
  expect tab.is_visible(notice)
  make(tab, :put_in)
  for saved in readable {
    tab.store(:local, "game", saved)
    expect not tab.is_visible(notice)
    tab.reload()
    expect not tab.is_visible(notice)
  }
}

// Whether the words are in the window, and in a region that a screen reader announces.
fn shows_on_screen(tab: BrowserTab, words: Str, width: Int, height: Int) -> Bool {
  is_on_screen(tab.bounding_box(css("[role=alert] p", text: words)), width, height)
}

test "the notice is in view and reaches a screen reader, and looking around doesn't clear it" {
  set_time_limit(120s)
  (width, height) = each((390, 800), (1280, 720))
  tab = open_with(cut_off)
  tab.resize(width, height)
  tab.scroll_by(css("body"), 0, 2000)
  tab.reload()
  expect shows_on_screen(tab, notice, width, height)
  for step in [
    css(".carton", text: "1950s"),
    "How visitors think",
    "Close",
    "Another dancer",
    "Cancel",
  ] {
    tab.click(step)
  }

  expect tab.is_visible(notice)
}

test "any first move ends the notice for good, in every tab, even one that changes nothing" {
  set_time_limit(120s)
  move = each(some(Move.put_in), some(Move.note), some(Move.start), none)
  other = open_with(cut_off)
  tab = open_tab("/")
  expect tab.is_visible(notice) and other.is_visible(notice)
  if move is some(made) { make(tab, made) } else { start_bequest(tab, "1") }

  expect not tab.is_visible(notice) and not other.is_visible(notice)
  expect tab.stored(:local, "game.unread") == cut_off
  tab.reload()
  expect not tab.is_visible(notice)
}

test "no move replaces a save that was damaged unheard, until the player has been told" {
  set_time_limit(120s)
  move = each(Move.all)
  tab = open_with(none)
  tab.resize(390, 800)
  (held, phase) = match move {
    :close => (1, "opening")
    :ask => (1, "arranging")
    else => (0, "arranging")
  }

  resume(tab, prodigy_ids[..if move == :put_in { 5 } else { 6 }], held, phase)
  (case, round) = (tab.texts(css(".case li button")), tab.texts(css(".round")))
  tab.store(:local, "game", cut_off, is_heard: false)
  make(tab, move)
  expect tab.stored(:local, "game") == cut_off
  expect tab.texts(css(".case li button")) == case and tab.texts(css(".round")) == round
  expect shows_on_screen(tab, later_notice, 390, 800) and not tab.is_visible(notice)

  make(tab, move)
  expect not tab.is_visible(later_notice)
  expect tab.stored(:local, "game") != cut_off and tab.stored(:local, "game.unread") == cut_off
}

test "damage is announced whenever it comes, and a game is called new only if it is" {
  set_time_limit(120s)
  (is_heard, has_played) = (each(true, false), each(true, false))
  tab = open_with(none)
  if has_played {
    tab.store(:local, "game", "Nives")
    tab.click("Dismiss")
    make(tab, :put_in)
  }

  tab.store(:local, "game", cut_off, is_heard: is_heard)
  if not is_heard { make(tab, :note) }
  expect tab.texts(css("[role=alert] p")) == [if has_played { later_notice } else { notice }]
  expect tab.count(css(".case li button")) == if has_played { 1 } else { 0 }
  expect tab.stored(:local, "game") == cut_off
}

test "a tab that still shows the notice doesn't replace the game that another has begun" {
  set_time_limit(120s)
  tab = open_with(cut_off)
  expect tab.is_visible(notice)
  other_tab_saves(tab, `{"bequest":76}`, is_heard: false)
  make(tab, :put_in)
  expect tab.stored(:local, "game") == `{"bequest":76}` and not tab.is_visible(notice)
}

test "with storage full, a move still ends the notice, and the old text isn't lost" {
  set_time_limit(120s)
  tab = open_with(cut_off)
  expect tab.is_visible(notice)
  tab.set_storage_full(true)
  pick(tab, "Medal, 1919")
  pick(tab, "Scissors, 1910")
  expect not tab.is_visible(notice) and tab.stored(:local, "game") == cut_off
  tab.set_storage_full(false)
  pick(tab, "Cane, 1910")
  expect not tab.is_visible(notice) and tab.stored(:local, "game.unread") == cut_off
  tab.reload()
  expect tab.texts(css(".case li button")) == ["1919", "1910", "1910"]
}
