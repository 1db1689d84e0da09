// The generator's search, which decides whether a draft of a life is kept.
//
// Never change which lives this finds a case for, even to make it cleverer. Other drafts would be
// kept, and so a number would give a different life, in saved games too. The hints have a search of
// their own, in rules/nearest.stet, and the two have to stay apart.
import ../rules/justice { are_distinct, is_just }
import ../rules/life { Life, ObjectId, case_size, object_count }
import ../rules/stories { Story }
import ../rules/years { Decade, decade_count, decade_of, decades }

// A story has to be true of the two gaps, and it seldom wins without two exhibits as well.
const fewest_true_decades = 4

// What could stand for one decade.
data Choice { objects: List<ObjectId>, can_be_gap: Bool }

// Looks for six objects from which visitors would get every decade right. It tries only those that
// look like what happened, and at most one from each decade, so it may miss a cleverer case.
pub fn find_just_case(life: Life) -> List<ObjectId>? {
  claim if result is some(shown) { is_just(life, shown) }

  for story in Story.all {
    choices = decades.map(decade => Choice {
      objects: honest_objects(life, decade),
      can_be_gap: story.theme_in(decade) == life.truth[decade],
    })

    if choices.count(choice => choice.can_be_gap) < fewest_true_decades { continue }
    if extend(life, choices, []) is some(found) { return found }
  }

  none
}

fn honest_objects(life: Life, decade: Decade) -> List<ObjectId> {
  claim every id in result { decade_of(life.year_of(id)) == decade }

  var found = List<ObjectId>()
  for id in 0..object_count {
    exhibit = life.exhibit(id)
    if decade_of(exhibit.year) == decade and exhibit.kind.face == life.truth[decade] {
      found.push(id)
    }
  }

  found
}

// `choices` has the decades that haven't been decided yet.
fn extend(life: Life, choices: [Choice], chosen: [ObjectId]) -> List<ObjectId>? {
  // Each object comes from a later decade than those before it, so none is chosen twice.
  proved require are_distinct(chosen)
  proved require every id in chosen { decade_of(life.year_of(id)) < decade_count - choices.size }
  proved require every i in 0..choices.size {
    every id in choices[i].objects {
      decade_of(life.year_of(id)) == decade_count - choices.size + i
    }
  }

  claim if result is some(shown) { is_just(life, shown) }

  if chosen.size == case_size {
    if life.justice(life.reading_of(chosen)) < decade_count { return none }
    return copy chosen
  }

  if chosen.size + choices.size < case_size { return none }
  if chosen.size + choices.count(choice => not choice.can_be_gap) > case_size { return none }
  for id in choices[0].objects {
    if extend(life, choices[1..], chosen + [id]) is some(found) { return found }
  }

  if choices[0].can_be_gap { extend(life, choices[1..], chosen) } else { none }
}
