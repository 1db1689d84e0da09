// The page's state. The game is saved in the browser after every move.
import json { Json }
import storage
import ./lives/generator { generate }
import ./rules/curation { Curation }
import ./rules/years { Decade }

data Saved { bequest: Int = 1, curation: Curation = Curation() }
Saved is Json

live saved = storage.slot("game", Saved {})

pub live bequest = @saved.value.bequest
pub live life = generate(@bequest)
pub live progress = @saved.value.curation

pub var open_box: Decade = 0

pub fn look_in(decade: Decade) { @open_box = decade }
