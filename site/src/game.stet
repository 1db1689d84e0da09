// The page's state. The game is saved in the browser after every move.
import browser
import json
import storage
import widgets/toasts
import ./lives/generator { generate }
import ./rules/hints { Question }
import ./rules/history { History, Undoable, after }
import ./rules/life { ObjectId }
import ./rules/nearest { might_have_been }
import ./rules/saved { BequestNumber, Saved }
import ./rules/themes { Theme }
import ./rules/visitors
import ./rules/years { Decade, decades }
import ./words/undone { undone }

const save_key = "game"

var past = History()
live saved = storage.slot(save_key, Saved {}, on.outside_change: @past = History())

// Once a save has failed, `saved` holds this tab's own game and no longer looks at the storage.
// This slot is never written, so it always does.
live stored = storage.slot(save_key, Saved {})

// The save that this tab's unsaved moves were made on top of.
var built_on: Saved? = none

// The slot misses another tab's moves if they've cancelled out by the time that it looks.
live other_tabs = storage.watch(save_key, on.outside_change: hear_other_tab())

// Damage to the save isn't a move, and this tab goes on with its game.
fn hear_other_tab() {
  read_save()
  if not @stored.is_unreadable { @past = History() }
}

// Moves that cancel out still win over unsaved ones. `other_tabs` can't be trusted with that, since
// it also runs when nobody has moved, as after Back.
task give_way_to_other_tabs {
  window.on_storage(event => if event.key == save_key {
    if not read_save() { drop_unsaved() }
  })

  await until false
}

// Returns true if another tab's move has taken the place of this one's unsaved moves.
fn read_save() -> ignorable Bool {
  @saved.read_again()
  @stored.read_again()
  @stored.found != @built_on and drop_unsaved()
}

// A save that's damaged or gone has no game to give way to.
fn drop_unsaved() -> ignorable Bool {
  if not @saved.has_failed or @stored.is_unreadable { return false }
  newest = @stored.found else return false
  (@built_on, @past) = (newest, History())

  // This writes what's there already, and is the only way to have the slot follow the storage
  // again.
  @saved.set(newest)
  true
}

pub live bequest = @saved.value.bequest
pub live life = generate(@bequest)
pub live progress = @saved.value.curation
pub live hints = @saved.value.hints
pub live signatures = @hints.balance(@life, @progress)
pub live exhibits = @progress.shown.map(id => @life.exhibit(id))

// An empty case tells no story.
pub live reading: visitors.Reading? = if @exhibits.is_empty() {
  none
} else {
  @life.reading_of(@progress.shown)
}

// A guest's word or a hint takes the place of the player's guess.
pub live notes = decades.map(decade => {
  if @hints.is_settled(@life, @progress, decade) {
    some(@life.truth[decade])
  } else {
    @saved.value.guesses[decade]
  }
})

pub var open_box: Decade = 0

pub fn look_in(decade: Decade) {
  @open_box = decade
  @is_imagining = false
}

pub live alternative = might_have_been(@life, @progress)

// Whether the picture shows what might have been, in place of one of her decades.
pub var is_imagining = false

pub fn imagine() { @is_imagining = true }

// The next game may be started from another tab.
task stop_imagining {
  restart on @bequest, @progress

  @is_imagining = false
}

// What the player is being told about a saved game that can't be read.
pub var loss_notice: Text? = none

// A tab that has already read a game keeps it if the save is damaged later.
task announce_loss {
  restart on @stored.is_unreadable

  @loss_notice = if not @stored.is_unreadable {
    none
  } else if @saved.found is none {
    "Your saved game couldn't be read, so this is a new one."
  } else {
    "Your saved game couldn't be read, so this tab is going on with the one that it had."
  }
}

pub fn dismiss_loss() { @loss_notice = none }

// Every move goes through here. If this tab hasn't heard of another's latest moves, it only catches
// up, since the player chose this one for a different game, and the result is false.
fn play(move: pure fn(edit Saved)) -> ignorable Bool {
  (seen, was_unreadable) = (@saved.value, @stored.is_unreadable)
  has_given_way = read_save()

  // The player has to see the notice before a move can replace the save.
  if @stored.is_unreadable and not was_unreadable { return false }

  if has_given_way or @saved.value != seen {
    toasts.show("This game has moved on in another tab, so have another look.")
    return false
  }

  var next = copy seen
  move(edit next)
  @built_on = @stored.found

  // After a failure, `change` wouldn't write over a save that has since been damaged or removed.
  if @saved.has_failed { @saved.set(next) } else { @saved.change(it => it = copy next) }
  if was_unreadable {
    dismiss_loss()
    replace_unreadable()
  }

  true
}

// The slot does this by itself, unless the game is the one that it last read, as when bequest 1 is
// chosen again.
fn replace_unreadable() {
  @stored.read_again()
  if not @stored.is_unreadable or @saved.has_failed { return }
  is_kept = Storage.set(:local, "{save_key}.unread", Storage.get(:local, save_key))
  if is_kept { _ = Storage.set(:local, save_key, json.encode(@saved.value)) }
}

fn play_undoable(move: Undoable) {
  before = @saved.value
  if play(it => it = after(it, move)) { @past.record(before, move) }
}

live last_step = @past.last_step(@saved.value)
pub live can_undo = @last_step is not none

pub fn undo() {
  step = @last_step else return
  if not play(it => it = step.before) { return }
  @past.drop_last()
  toasts.show(undone(@life, step.move))
}

pub fn put_in(id: ObjectId) {
  if @progress.is_full() {
    toasts.show("Only six fit in the case. Take something out first.")
  } else {
    play_undoable(:put_in(id))
  }
}

pub fn take_out(id: ObjectId) { play_undoable(:take_out(id)) }

pub fn open() { play(it => it.curation.open()) }

pub fn close() { play(it => it.curation.close()) }

pub fn guess(decade: Decade, theme: Theme?) { play_undoable(:note(decade, theme)) }

pub fn ask(question: Question) {
  lived = @life
  play(it => it.hints.ask(lived, it.curation, question))
}

pub fn start(number: BequestNumber) {
  if play(it => it = Saved { bequest: number }) { @past = History() }
  @open_box = 0
}
