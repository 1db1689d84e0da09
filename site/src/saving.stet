// The one game that a browser's tabs share, and the moves that this tab can undo.
//
// The saved game wins. A tab takes it as soon as it hears of another's move, or else when its own
// next move finds it, and gives up any moves that it couldn't save. But a save that's damaged has
// no game to give way to, and nor, for a tab with unsaved moves, does one that has been removed.
//
// Undo's list is emptied by `forget_moves`: when a move here finds that another tab has moved on,
// when this tab is told that one may have, and when a bequest is started. It isn't saved, so a
// reload ends it too. A hint or an opening leaves it there, but out of reach of `last_step`.
import browser
import json
import storage
import widgets/toasts
import ./rules/history { History, Undoable, after }
import ./rules/saved { Saved }

const save_key = "game"

// The game that's being played here. It follows the storage, except after a save has failed.
live in_this_tab = storage.slot(save_key, Saved {})

// What's really saved. This slot is never written, so it never fails, and always follows.
live in_storage = storage.slot(save_key, Saved {})

// The save that this tab's unsaved moves were made on top of.
var built_on: Saved? = none

var past = History()

pub live current = @in_this_tab.value

// Making a move

// Every move goes through here. It returns false if the player has to have another look first.
pub fn play(move: pure fn(edit Saved)) -> ignorable Bool {
  was_unreadable = @in_storage.is_unreadable
  was_behind = catch_up()

  // The player has to see the notice before a move can replace the save.
  if @in_storage.is_unreadable and not was_unreadable { return false }

  // The player chose this move for a different game.
  if was_behind {
    toasts.show("This game has moved on in another tab, so have another look.")
    return false
  }

  var next = copy @current
  move(edit next)
  save(next, was_unreadable)
  true
}

pub fn play_undoable(move: Undoable) {
  before = @current
  if play(it => it = after(it, move)) { @past.record(before, move) }
}

// Even starting the same game afresh leaves nothing to undo.
pub fn start_over(fresh: Saved) {
  if play(it => it = copy fresh) { forget_moves() }
}

// Undo's list

live last_step = @past.last_step(@current)
pub live can_undo = @last_step is not none

// Returns the move that was taken back, if one was.
pub fn undo() -> Undoable? {
  step = try @last_step
  if not play(it => it = step.before) { return none }
  @past.drop_last()
  step.move
}

fn forget_moves() { @past = History() }

// Following other tabs

// Returns true if the saved game has taken the place of the one that this tab had. Moves that
// cancel out leave no trace in the save, so a caller who knows of some says `has_other_moved`.
fn catch_up(has_other_moved: Bool = false) -> ignorable Bool {
  seen = @current
  @in_this_tab.read_again()
  @in_storage.read_again()
  has_dropped = (has_other_moved or @in_storage.found != @built_on) and drop_unsaved_moves()
  was_behind = has_dropped or @current != seen
  if was_behind { forget_moves() }
  was_behind
}

// Returns false if there are none, or there's no saved game to put in their place.
fn drop_unsaved_moves() -> Bool {
  if not @in_this_tab.has_failed or @in_storage.is_unreadable { return false }
  newest = @in_storage.found else return false
  @built_on = newest

  // This writes what's there already, and is the only way to have the slot follow the storage
  // again.
  @in_this_tab.set(newest)
  true
}

// This runs whenever another tab may have moved, as after Back. A slot's own `on.outside_change`
// wouldn't do, since it misses moves that have cancelled out by the time that it looks.
live other_tabs = storage.watch(save_key, on.outside_change: hear_of_possible_move())

fn hear_of_possible_move() {
  catch_up()

  // Damage to the save isn't a move.
  if not @in_storage.is_unreadable { forget_moves() }
}

// Only a move that has really been made wins over unsaved ones, and only the browser's own event
// tells that from coming Back.
task hear_of_certain_moves {
  window.on_storage(event => if event.key == save_key { catch_up(has_other_moved: true) })

  await until false
}

// Writing

fn save(next: Saved, is_over_damage: Bool) {
  @built_on = @in_storage.found

  // After a failure, `change` wouldn't write over a save that has since been damaged or removed.
  if @in_this_tab.has_failed {
    @in_this_tab.set(next)
  } else {
    @in_this_tab.change(it => it = copy next)
  }

  if is_over_damage {
    dismiss_loss()
    replace_unreadable()
  }
}

// The slot sets unreadable text aside and replaces it by itself, unless the game is the one that it
// last read, as when bequest 1 is chosen again.
fn replace_unreadable() {
  @in_storage.read_again()
  if not @in_storage.is_unreadable or @in_this_tab.has_failed { return }
  is_kept = Storage.set(:local, "{save_key}.unread", Storage.get(:local, save_key))
  if is_kept { _ = Storage.set(:local, save_key, json.encode(@current)) }
}

// The notice of a damaged save

// What the player is being told about a saved game that can't be read.
pub var loss_notice: Text? = none

// A tab that has already read a game keeps it if the save is damaged later.
task announce_loss {
  restart on @in_storage.is_unreadable

  @loss_notice = if not @in_storage.is_unreadable {
    none
  } else if @in_this_tab.found is none {
    "Your saved game couldn't be read, so this is a new one."
  } else {
    "Your saved game couldn't be read, so this tab is going on with the one that it had."
  }
}

pub fn dismiss_loss() { @loss_notice = none }
