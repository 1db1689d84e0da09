// The visitors' book, which guests sign if they have no objection.
import ./curation { Curation, exhibition_count, guests_by }
import ./life { AcquaintanceId, Life, ObjectId }
import ./objections { objections }
import ./years { Year, decade_of }

const guests: List<AcquaintanceId> = [0, 1, 2, 3, 4]

// Whether a guest signs at the opening with this number, counting from 1.
pub fn signs(lived: Life, guest: AcquaintanceId, opening: Int, shown: [ObjectId]) -> Bool {
  // They have to be at the first or second opening, and find every year that they knew right.
  spec is_there = (opening == 1 and guest < 3) or opening == 2
  spec is_content = every year: Year {
    if lived.acquaintances[guest].knew.has(year) {
      lived.reading_of(shown).beliefs[decade_of(year)].theme == lived.truth[decade_of(year)]
    }
  }

  claim result == (is_there and is_content)

  1 <= opening < exhibition_count
    and guest < guests_by(opening)
    and objections(lived, lived.acquaintances[guest], lived.reading_of(shown)).is_empty()
}

// These aren't saved, so a game from before there were signatures has them too.
pub fn earned(lived: Life, progress: Curation) -> Int {
  claim result
    == signed_at(lived, progress.exhibitions, 1) + signed_at(lived, progress.exhibitions, 2)

  var count = 0
  for index, shown in progress.exhibitions {
    invariant count
      == signed_at(lived, progress.exhibitions[..index], 1)
        + signed_at(lived, progress.exhibitions[..index], 2)

    count += guests.count(guest => signs(lived, guest, index + 1, shown))
  }

  count
}

spec fn signed_at(lived: Life, exhibitions: [List<ObjectId>], opening: Int) -> Int {
  if opening < 1 or opening > exhibitions.size { return 0 }
  everyone: [AcquaintanceId] = [0, 1, 2, 3, 4]
  everyone.count(guest => signs(lived, guest, opening, exhibitions[opening - 1]))
}

// Moves only ever add to the exhibitions, so none takes back a signature that has been spent.
pub proof fn signatures_are_kept(lived: Life, before: Curation, after: Curation) {
  require before.exhibitions.size <= after.exhibitions.size
  require every i, shown in before.exhibitions { after.exhibitions[i] == shown }

  claim 0 <= earned(lived, before) <= earned(lived, after)
}
