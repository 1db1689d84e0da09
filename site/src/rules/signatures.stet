// The visitors' book, which guests sign if they have no objection.
import ./curation { Curation, exhibition_count, guests_by }
import ./life { AcquaintanceId, Life, ObjectId }
import ./objections { objections }
import ./years { Year, decade_of }

// Whether a guest signs at the opening with this number, counting from 1.
pub fn signs(lived: Life, guest: AcquaintanceId, opening: Int, shown: [ObjectId]) -> Bool {
  // They have to be at the first or second opening, and find every year that they knew right.
  spec is_there = (opening == 1 and guest < 3) or opening == 2
  spec is_content = every year: Year {
    if lived.acquaintances[guest].knew.has(year) {
      lived.reading_of(shown).beliefs[decade_of(year)].theme == lived.truth[decade_of(year)]
    }
  }

  claim result == (is_there and is_content)

  1 <= opening < exhibition_count
    and guest < guests_by(opening)
    and objections(lived, lived.acquaintances[guest], lived.reading_of(shown)).is_empty()
}

// These aren't saved, so a game from before there were signatures has them too.
pub fn earned(lived: Life, progress: Curation) -> Int {
  var count = 0
  for index, shown in progress.exhibitions {
    for guest in 0..life.acquaintance_count {
      if signs(lived, guest, index + 1, shown) { count += 1 }
    }
  }

  count
}
