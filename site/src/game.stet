// The page's state. The game is saved in the browser after every move.
import json { Json }
import storage
import widgets/toasts
import ./lives/generator { generate }
import ./rules/curation { Curation }
import ./rules/knowledge { voucher }
import ./rules/life { ObjectId }
import ./rules/themes { Theme }
import ./rules/visitors
import ./rules/years { Decade, decade_count, decades }

pub const last_bequest = 99_999

pub type BequestNumber = Int where 1 <= it <= last_bequest, "Choose a number from 1 to 99999."
type Guesses = List<Theme?> where it.size == decade_count

data Saved {
  bequest: BequestNumber = 1,
  curation: Curation = Curation(),
  guesses: Guesses = List.filled(decade_count, none),
}

Saved is Json

live saved = storage.slot("game", Saved {})

pub live bequest = @saved.value.bequest
pub live life = generate(@bequest)
pub live progress = @saved.value.curation
pub live exhibits = @progress.shown.map(id => @life.exhibit(id))

// An empty case tells no story.
pub live reading: visitors.Reading? = if @exhibits.is_empty() {
  none
} else {
  @life.reading_of(@progress.shown)
}

// A guest's word takes the place of the player's guess.
pub live notes = decades.map(decade => {
  if voucher(@life, @progress, decade) is none {
    @saved.value.guesses[decade]
  } else {
    some(@life.truth[decade])
  }
})

pub var open_box: Decade = 0

pub fn look_in(decade: Decade) { @open_box = decade }

// Every move goes through here. If this tab hasn't heard of another's latest moves, it only catches
// up, since the player chose this one for a different game.
fn play(move: pure fn(edit Saved)) {
  seen = @saved.value
  was_played = @saved.change(newest => {
    if newest != seen { return false }
    move(edit newest)
    true
  })

  if not was_played {
    toasts.show("This game has moved on in another tab, so have another look.")
  }
}

pub fn put_in(id: ObjectId) {
  if @progress.is_full() {
    toasts.show("Only six fit in the case. Take something out first.")
  } else {
    play(it => _ = it.curation.put_in(id))
  }
}

pub fn take_out(id: ObjectId) { play(it => it.curation.take_out(id)) }

pub fn open() { play(it => it.curation.open()) }

pub fn close() { play(it => it.curation.close()) }

pub fn guess(decade: Decade, theme: Theme?) { play(it => it.guesses[decade] = theme) }

pub fn start(number: BequestNumber) {
  play(it => it = Saved { bequest: number })
  @open_box = 0
}
