// What the player has been told so far.
import ./curation { Curation }
import ./life { Acquaintance, Life }
import ./years { Decade, years_of }

// A guest either corrects a decade that they knew or lets it stand, and so settles it either way.
// This returns a guest who has, so the page gives away no decade that nobody has spoken for.
pub fn voucher(lived: Life, progress: Curation, decade: Decade) -> Acquaintance? {
  spec met = lived.acquaintances[..progress.guest_count()]
  claim if result is some(person) {
    met.has(person) and knew_her_in(person, decade)
  } else {
    every person in met { not knew_her_in(person, decade) }
  }

  // Someone who knew her best then is named before someone who had only stayed in touch.
  claim if any person in met { person.knew_best == decade and knew_her_in(person, decade) } {
    result is some(named) and named.knew_best == decade
  }

  guests = lived.acquaintances[..progress.guest_count()]
  guests.filter(person => knew_her_in(person, decade)).max_by(person => person.knew_best == decade)
}

fn knew_her_in(person: Acquaintance, decade: Decade) -> Bool {
  claim result == (person.knew.from / 10 <= 191 + decade <= person.knew.to / 10)

  person.knew.overlap(years_of(decade)) is not none
}
