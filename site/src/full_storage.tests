// What becomes of moves that couldn't be saved, once another tab moves or there's room again. What
// that means for Undo, hints and a damaged save is in their own files.
import json
import random
import test_tabs { BrowserTab, css }
import ./playing {
  fill_case, game_after, in_case, make, moved_on, not_saved, note, open_game, other_tab_saves, pick,
  prodigy, prodigy_ids, resume, saved_game, saved_text, scented_ids, start_bequest,
}

with test_tabs

fn pick_unsaved(tab: BrowserTab, name: Str) {
  tab.set_storage_full(true)
  pick(tab, name)
  expect tab.is_visible(not_saved)
  tab.set_storage_full(false)
}

test "a game that can't be saved goes on, and is saved once there's room" {
  set_time_limit(120s)
  tab = open_game()
  resume(tab, prodigy_ids, 0, "arranging")
  tab.set_storage_full(true)
  make(tab, :open)
  expect tab.is_visible(not_saved)
  make(tab, :close)
  make(tab, :open)
  tab.set_storage_full(false)
  make(tab, :close)
  expect saved_game(tab) == game_after(1, prodigy_ids, 2)
}

test "a tab gives up its unsaved move for another tab's, and saves its own from then on" {
  set_time_limit(120s)
  first = open_game()
  fill_case(first, prodigy[..2])
  second = open_game()
  pick_unsaved(second, "X-ray, 1933")
  second.click("Dismiss")
  pick(first, "Door key, 1916")
  expect in_case(second) == "1919 1922 1916" and second.is_disabled("Undo")
  expect first.is_enabled("Undo")
  pick(second, "Pill bottle, 1941")
  for tab in [first, second] {
    expect in_case(tab) == "1919 1922 1916 1941"
    tab.reload()
    expect in_case(tab) == "1919 1922 1916 1941"
  }
}

test "an opening that couldn't be saved gives way to another tab's move" {
  set_time_limit(120s)
  other = open_game()
  fill_case(other, prodigy)
  tab = open_game()
  tab.set_storage_full(true)
  tab.click("Open the doors")
  expect tab.is_visible("Opening night") and tab.is_visible(not_saved)
  tab.set_storage_full(false)
  other.click("Take out X-ray, 1933")
  expect in_case(tab) == "1919 1922 1941 1956 1960" and tab.is_visible("Exhibition 1 of 3")
  expect tab.is_visible("Signatures to spend: 0")
  expect tab.texts(css(".note")) == List.filled(8, "no note")
  expect tab.is_disabled("Undo") and not tab.is_visible(not_saved)
}

test "an unsaved move gives way to another tab's new dancer" {
  set_time_limit(120s)
  other = open_game()
  pick(other, "Medal, 1919")
  tab = open_game()
  pick_unsaved(tab, "Door key, 1916")
  start_bequest(other, "99999")
  expect tab.is_visible("Raisa Belskaya, dancer, 1902–1990") and in_case(tab) == ""
  expect tab.is_disabled("Undo") and not tab.is_visible(not_saved)
  tab.click("Another dancer")
  expect tab.has_text(css("dialog p"), "Raisa Belskaya is number 99999")
}

test "with an unsaved move and no word of another tab's, a click or Undo only catches up" {
  set_time_limit(120s)
  (other, tab) = (open_game(), open_game(browser: "frozen"))
  fill_case(other, prodigy[..2])
  other_tab_saves(tab, saved_text(other), is_heard: true)
  pick_unsaved(tab, "X-ray, 1933")
  pick(other, "Door key, 1916")
  other_tab_saves(tab, saved_text(other), is_heard: false)
  if each(false, true) { tab.click("Undo") } else { pick(tab, "Pill bottle, 1941") }
  expect tab.texts(css(".toast > span")) == [moved_on]
  expect in_case(tab) == "1919 1922 1916" and tab.is_disabled("Undo")
  expect tab.stored(:local, "game") == other.stored(:local, "game")
  pick(tab, "Pill bottle, 1941")
  tab.reload()
  expect in_case(tab) == "1919 1922 1916 1941"
}

test "a tab with an unsaved note can't spend the signatures that another has spent" {
  set_time_limit(120s)
  is_heard = each(true, false)
  (other, tab) = (open_game(), open_game(browser: "frozen"))
  for it in [other, tab] { resume(it, scented_ids, 2, "arranging") }
  tab.set_storage_full(true)
  note(tab, "1960s", "Love")
  tab.set_storage_full(false)
  for question in ["What should I change?", "Which story?"] { other.click(question) }
  other_tab_saves(tab, saved_text(other), is_heard: is_heard)
  if not is_heard { tab.click("What were these years about?") }
  expect tab.texts(css(".answer")) == [
    "Aim for The Prodigy. Swaps needed: 3.",
    "Take out Medal, 1919, and put in Mask, 1919. Swaps left after that: 2.",
  ]
  expect tab.is_visible("Signatures to spend: 0") and tab.texts(css(".note"))[5] == "no note"
  expect tab.is_disabled("What were these years about?")
}

test "with no other tab, unsaved moves are saved with the next one" {
  set_time_limit(120s)
  tab = open_game()
  fill_case(tab, prodigy[..2])
  for name in prodigy[2..4] { pick_unsaved(tab, name) }
  pick(tab, "Red flag, 1956")
  tab.reload()
  expect in_case(tab) == "1919 1922 1933 1941 1956"
}

test "unsaved moves outlast damage to the save, or its removal, and are then saved" {
  set_time_limit(120s)
  (left, is_heard) = (each(some("Nives"), none), each(true, false))
  tab = open_game()
  pick(tab, "Medal, 1919")
  pick_unsaved(tab, "Stained shoes, 1922")
  tab.store(:local, "game", left, is_heard: is_heard)
  if left is not none {
    if not is_heard { pick(tab, "X-ray, 1933") }
    expect tab.has_text(css(".loss p"), "this tab is going on with the one that it had")
  }

  // One of these moves goes back to the game that was last saved.
  (name, years) = each(("X-ray, 1933", "1919 1922 1933"), ("Stained shoes, 1922", "1919"))
  pick(tab, name)
  tab.reload()
  expect in_case(tab) == years and tab.stored(:local, "game.unread") == left
}

test "a warning that was dismissed comes back if saving fails again after catching up" {
  set_time_limit(120s)
  (other, tab) = (open_game(), open_game())
  pick_unsaved(tab, "X-ray, 1933")
  tab.click("Dismiss")

  // This is the very move that couldn't be saved.
  pick(other, "X-ray, 1933")
  expect tab.is_disabled("Undo") and not tab.is_visible(not_saved)
  pick_unsaved(tab, "Medal, 1919")
}

// What can happen to a tab and its storage. The Bools say whether the tab hears of it.
type Event =
  | click
  | undo
  | click_with_no_room
  | other_moves(Bool)
  | other_moves_and_undoes
  | damage(Bool)
  | reload

const all_events: List<Event> = [
  :click,
  :undo,
  :click_with_no_room,
  :other_moves(true),
  :other_moves(false),
  :other_moves_and_undoes,
  :damage(true),
  :damage(false),
  :reload,
]

// What the player should find, going by the ticket and README.md. A game is its case's years.
type Model {
  shown: List<Int> = [],
  saved: List<Int> = [],
  // The save as the tab last read or wrote it.
  known: List<Int> = [],
  earlier: List<List<Int>> = [],
  is_damaged: Bool = false,
  is_told_of_damage: Bool = false,
}

fn Model.follow_save(edit self) { self = Model { shown: @saved, saved: @saved, known: @saved } }

// Returns false if a move would only catch up, or bring up the notice of damage.
fn Model.accepts_move(edit self) -> Bool {
  if @is_damaged { return replace(edit @is_told_of_damage, true) }
  if @saved != @known {
    @follow_save()
    return false
  }

  @is_told_of_damage = false
  true
}

fn Model.save(edit self) {
  self = Model { shown: @shown, saved: @shown, known: @shown, earlier: @earlier }
}

fn toggled(years: [Int], year: Int) -> List<Int> {
  if years.has(year) { years.filter(it => it != year) } else { years + [year] }
}

// This tab only clicks the cane of 1910, and the other only the medal of 1919.
fn save_of(years: [Int]) -> Text {
  ids = json.encode(years.map(year => if year == 1910 { 19 } else { 53 }))
  `{"bequest":1,"curation":{"shown":`
    + ids
    + `,"exhibitions":[],"phase":"arranging"},`
    + `"guesses":[null,null,null,null,null,null,null,null],"hints":{"given":[]}}`
}

fn act_out(tab: BrowserTab, edit model: Model, event: Event) {
  match event {
    :click | :click_with_no_room => {
      tab.set_storage_full(event == :click_with_no_room)
      tab.click(css(".object b", text: "Cane, 1910"))
      tab.set_storage_full(false)
      if not model.accepts_move() { return }
      model.earlier.push(model.shown)
      model.shown = toggled(model.shown, 1910)
      if event == :click { model.save() }
    }
    :undo => {
      if model.earlier.is_empty() { return }
      tab.click("Undo")
      if not model.accepts_move() { return }
      model.shown = model.earlier.pop() else panic("there was a move to undo")
      model.save()
    }
    :other_moves(is_heard) => {
      (model.saved, model.is_damaged) = (toggled(model.saved, 1919), false)
      other_tab_saves(tab, save_of(model.saved), is_heard: is_heard)
      if is_heard { model.follow_save() }
    }
    :other_moves_and_undoes => {
      other_tab_saves(tab, save_of(toggled(model.saved, 1919)), is_heard: false)
      other_tab_saves(tab, save_of(model.saved), is_heard: true)
      model.follow_save()
    }
    :damage(is_heard) => {
      tab.store(:local, "game", "Nives", is_heard: is_heard)

      // A browser tells nobody of a write that changes nothing.
      if is_heard and not model.is_damaged { model.is_told_of_damage = true }
      model.is_damaged = true
    }
    :reload => if not model.is_damaged {
      tab.reload()
      model.follow_save()
    }
  }
}

// It begins with a save that fails, and ends with two clicks, of which at least one is accepted.
fn expect_as_modelled(events: [Event]) {
  tab = open_game()
  tab.store(:local, "game", save_of([]))
  var model = Model {}
  for event in [Event.click_with_no_room] + events + [Event.click, :click] {
    act_out(tab, edit model, event)
    expect in_case(tab) == model.shown.map(year => "{year}").join(" ")
    expect tab.is_disabled("Undo") == model.earlier.is_empty()
    expect tab.stored(:local, "game")
      == if model.is_damaged { "Nives" } else { save_of(model.saved) }
  }
}

test "whatever follows a failed save, the saved game wins and each accepted move is saved" {
  set_time_limit(120s)
  expect_as_modelled([each(all_events)])
}

// Opening a page takes far longer than an event does, so there are a few long runs.
test "the same holds for a long run of failures, other tabs' moves and damage" {
  set_time_limit(240s)
  var rng = random.new(each(1, 2, 3, 4))
  var events = List<Event>()
  for _ in 0..25 {
    events.push(:click_with_no_room)
    for _ in 0..=rng.below(3) { events.push(all_events[rng.below(all_events.size)]) }
  }

  expect_as_modelled(events)
}
