// The page's state. The game is saved in the browser after every move.
import json { Json }
import storage
import widgets/toasts
import ./lives/generator { generate }
import ./rules/curation { Curation }
import ./rules/life { ObjectId }
import ./rules/visitors
import ./rules/years { Decade }

data Saved { bequest: Int = 1, curation: Curation = Curation() }
Saved is Json

live saved = storage.slot("game", Saved {})

pub live bequest = @saved.value.bequest
pub live life = generate(@bequest)
pub live progress = @saved.value.curation
pub live exhibits = @progress.shown.map(id => @life.exhibit(id))

// An empty case tells no story.
pub live reading: visitors.Reading? = if @exhibits.is_empty() {
  none
} else {
  @life.reading_of(@progress.shown)
}

pub var open_box: Decade = 0

pub fn look_in(decade: Decade) { @open_box = decade }

pub fn put_in(id: ObjectId) {
  if not @saved.change(it => it.curation.put_in(id)) {
    toasts.show("Only six fit in the case. Take something out first.")
  }
}

pub fn take_out(id: ObjectId) { @saved.change(it => it.curation.take_out(id)) }

pub fn open() { @saved.change(it => it.curation.open()) }

pub fn close() { @saved.change(it => it.curation.close()) }
