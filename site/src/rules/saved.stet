// Everything that a move can change, which is all that's saved.
import json { Json }
import ./curation { Curation }
import ./hints { Hints }
import ./themes { Theme }
import ./years { decade_count }

pub const last_bequest = 99_999

pub type BequestNumber = Int where 1 <= it <= last_bequest, "Choose a number from 1 to 99999."
type Guesses = List<Theme?> where it.size == decade_count

// `guesses` has the player's own note on each decade. Saved games fix that name, as they do the
// names of every field and case in here, down to those of Curation and Hints.
pub data Saved {
  bequest: BequestNumber = 1,
  curation: Curation = Curation(),
  guesses: Guesses = List.filled(decade_count, none),
  hints: Hints = Hints(),
}

pub Saved is Json
