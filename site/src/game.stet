// The game as it stands, and the moves that the player can make. saving.stet keeps it.
import widgets/toasts
import ./lives/generator { generate }
import ./rules/hints { Question }
import ./rules/life { ObjectId }
import ./rules/nearest
import ./rules/saved { BequestNumber, Saved }
import ./rules/themes { Theme }
import ./rules/visitors
import ./rules/years { Decade, decades }
import ./saving { play, play_undoable }
import ./words/undone { undone }

pub live bequest = saving.current.bequest
pub live life = generate(@bequest)
pub live progress = saving.current.curation
pub live hints = saving.current.hints
pub live signatures = @hints.balance(@life, @progress)
pub live can_undo = saving.can_undo
pub live exhibits = @progress.shown.map(id => @life.exhibit(id))

// An empty case tells no story.
pub live reading: visitors.Reading? = if @exhibits.is_empty() {
  none
} else {
  @life.reading_of(@progress.shown)
}

// A guest's word or a hint takes the place of the player's own note.
pub live notes = decades.map(decade => {
  if @hints.is_settled(@life, @progress, decade) {
    some(@life.truth[decade])
  } else {
    saving.current.guesses[decade]
  }
})

pub live might_have_been = nearest.might_have_been(@life, @progress)

pub fn put_in(id: ObjectId) {
  if @progress.is_full() {
    toasts.show("Only six fit in the case. Take something out first.")
  } else {
    play_undoable(:put_in(id))
  }
}

pub fn take_out(id: ObjectId) { play_undoable(:take_out(id)) }

pub fn open() { play(it => it.curation.open()) }

pub fn close() { play(it => it.curation.close()) }

pub fn set_note(decade: Decade, theme: Theme?) { play_undoable(:note(decade, theme)) }

pub fn ask(question: Question) {
  lived = @life
  play(it => it.hints.ask(lived, it.curation, question))
}

pub fn undo() {
  if saving.undo() is some(move) { toasts.show(undone(@life, move)) }
}

pub fn start(number: BequestNumber) { saving.start_over(Saved { bequest: number }) }
