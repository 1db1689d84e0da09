// The just case that's nearest to the player's. Unlike the generator's search, in
// lives/solvable.stet, this one misses no case, however clever.
import ./curation { Curation }
import ./justice { are_distinct, is_just }
import ./life { Life, ObjectId, case_size, object_count }
import ./stories { Story }
import ./visitors { explains }
import ./years { Decade, decade_count, decade_of, decades }

part proofs/nearest

// One swap outweighs a whole case of objects that don't look like the truth.
const swap_cost = case_size + 1

type Cost = Int where 0 <= it <= swap_cost + 1

// A life, with what it would cost to have each of its objects in the case, by their ids. The
// cheapest just case is the nearest.
data CostedLife { life: Life, costs: List<Cost> where it.size == object_count }

// Whether this is a just case that the museum could show now.
pub spec fn is_within_reach(lived: Life, progress: Curation, six: [ObjectId]) -> Bool {
  is_just(lived, six) and every id in six { progress.owns(id) }
}

pub spec fn swaps_to(six: [ObjectId], shown: [ObjectId]) -> Int {
  six.count(id => not shown.has(id))
}

// The boxes have the oldest objects first, and those of one year in the order of their ids.
pub spec fn lies_before(lived: Life, a: ObjectId, b: ObjectId) -> Bool {
  lived.year_of(a) < lived.year_of(b) or (lived.year_of(a) == lived.year_of(b) and a < b)
}

pub spec fn is_listed(lived: Life, six: [ObjectId]) -> Bool {
  every later in 0..six.size {
    every earlier in 0..later { lies_before(lived, six[earlier], six[later]) }
  }
}

spec fn count_true_faces(lived: Life, six: [ObjectId]) -> Int {
  six.count(id => lived.objects[id].kind.face == lived.truth[decade_of(lived.year_of(id))])
}

// Whether `a` has the object that comes first, at the first place where the two lists differ.
spec fn comes_first(lived: Life, a: [ObjectId], b: [ObjectId]) -> Bool {
  every i in 0..min(a.size, b.size) {
    if every j in 0..i { a[j] == b[j] } { not lies_before(lived, b[i], a[i]) }
  }
}

// Whether `a` is as near to `shown` as `b` is, and wins any tie.
pub spec fn is_as_near(lived: Life, shown: [ObjectId], a: [ObjectId], b: [ObjectId]) -> Bool {
  if swaps_to(a, shown) != swaps_to(b, shown) { return swaps_to(a, shown) < swaps_to(b, shown) }
  (in_a, in_b) = (count_true_faces(lived, a), count_true_faces(lived, b))
  if in_a != in_b { return in_a > in_b }
  if is_listed(lived, b) { comes_first(lived, a, b) }
}

// Returns it in the boxes' order, or none if the museum has no just case yet.
pub fn nearest_just_case(lived: Life, progress: Curation) -> List<ObjectId>? {
  claim if result is some(six) {
    is_within_reach(lived, progress, six) and is_listed(lived, six)
  }

  claim every rival: List<ObjectId> {
    if is_within_reach(lived, progress, rival) {
      result is some(six) and is_as_near(lived, progress.shown, six, rival)
    }
  }

  objects = decades.flat_map(decade => progress.box(lived, decade))
  prove every id: ObjectId { objects.has(id) == progress.owns(id) } by {
    prove decades[decade_of(lived.year_of(id))] == decade_of(lived.year_of(id))
    prove progress.box(lived, decade_of(lived.year_of(id))).has(id) == progress.owns(id)
  }

  nearest_among(lived, objects, progress.shown)
}

// Returns the nearest just case once the game is over, unless the player found one.
pub fn might_have_been(lived: Life, progress: Curation) -> List<ObjectId>? {
  claim result
    == if progress.phase == :finished and not is_just(lived, progress.shown) {
      nearest_just_case(lived, progress)
    } else {
      none
    }

  if progress.phase != :finished { return none }
  if lived.justice(lived.reading_of(progress.shown)) == decade_count { return none }
  nearest_just_case(lived, progress)
}

fn nearest_among(lived: Life, objects: [ObjectId], shown: [ObjectId]) -> List<ObjectId>? {
  claim if result is some(six) {
    is_just(lived, six) and is_listed(lived, six) and every id in six { objects.has(id) }
  }

  claim every rival: List<ObjectId> {
    if is_just(lived, rival) and every id in rival { objects.has(id) } {
      result is some(six) and is_as_near(lived, shown, six, rival)
    }
  }

  costs = List.filled_by(
    object_count,
    id => Cost(swap_cost * Int(not shown.has(id)) + Int(not lived.is_honest(id))),
  )
  costed = CostedLife { life: lived, costs }
  cheapest_first = objects.sorted_by(id => costs[id])
  var best: List<ObjectId>? = none
  for done, story in Story.all {
    invariant if best is some(six) {
      is_just(lived, six) and is_listed(lived, six) and every id in six { objects.has(id) }
    }

    invariant every rival: List<ObjectId> {
      if is_just(lived, rival)
          and Int(lived.reading_of(rival).story) < done
          and every id in rival { objects.has(id) } {
        costed.is_matched(rival, best)
      }
    }

    usable = cheapest_first.filter(id => not costed.misleads(story, id))
    prove every rival: List<ObjectId> {
      if costed.is_target(story, rival) and every id in rival { objects.has(id) } {
        can_become([], usable, rival)
      }
    } by {
      nothing_misleads(costed, story, rival)
    }

    costed.search(story, [], usable, edit best)
  }

  prove every rival: List<ObjectId> {
    if is_just(lived, rival) and costed.is_matched(rival, best) {
      best is some(six) and is_as_near(lived, shown, six, rival)
    }
  } by {
    if best is some(six) { rank_is_nearness(costed, shown, six, rival) }
  }

  best
}

// Tries each way of filling the case from `rest` in which visitors might choose this story. `rest`
// has the cheapest objects first.
fn CostedLife.search(
  self,
  story: Story,
  chosen: [ObjectId],
  rest: [ObjectId],
  edit best: List<ObjectId>?,
) {
  proved require chosen.size <= case_size and are_distinct(chosen) and @is_cheapest_first(rest)
  claim @is_kept_or_made(best, old best, chosen, rest)
  claim every rival: List<ObjectId> {
    if @is_matched(rival, old best)
        or (@is_target(story, rival) and can_become(chosen, rest, rival)) {
      @is_matched(rival, best)
    }
  }

  prove every rival: List<ObjectId> {
    if @is_target(story, rival) and can_become(chosen, rest, rival) {
      @can_win(story, chosen)
        and @total(chosen) <= @total(rival)
        and if chosen.size == case_size { is_permutation(chosen, rival) }
    }
  } by {
    part_can_win(self, story, chosen, rival)
    rest_costs_at_least(self, chosen, rival, 0)
    splits(chosen, rival)
  }

  if best is some(found) and @cost(chosen) > @cost(found) { return }
  if not @can_win(story, chosen) { return }
  if chosen.size == case_size { return @consider(chosen, edit best) }

  // Exceptions come first, since each can be made in few ways, and they leave few places to fill.
  if @missing_exception(story, chosen) is some(decade) {
    prove every rival: List<ObjectId> {
      if @is_target(story, rival) {
        any id in rival { @is_honest_about(id, decade) }
      }
    } by {
      has_exception(self, story, rival, decade)
    }

    for index, id in rest {
      invariant @is_kept_or_made(best, old best, chosen, rest)
      invariant every rival: List<ObjectId> {
        if @is_matched(rival, old best)
            or (@is_target(story, rival)
              and can_become(chosen, rest, rival)
              and any i in 0..index { rival.has(rest[i]) and @is_honest_about(rest[i], decade) }) {
          @is_matched(rival, best)
        }
      }

      if @is_honest_about(id, decade) { @search(story, chosen + [id], rest, edit best) }
    }
  } else {
    spent = @cost(chosen)
    places = case_size - chosen.size
    for index, id in rest {
      invariant @is_kept_or_made(best, old best, chosen, rest)
      invariant every rival: List<ObjectId> {
        if @is_matched(rival, old best) { @is_matched(rival, best) }
      }

      invariant every rival: List<ObjectId> {
        if @is_target(story, rival) and can_become(chosen, rest, rival) {
          @is_matched(rival, best) or can_become(chosen, rest[index..], rival)
        }
      }

      prove every rival: List<ObjectId> {
        if @is_target(story, rival) and can_become(chosen, rest[index..], rival) {
          spent + places * @costs[id] <= @total(rival)
        }
      } by {
        rest_costs_at_least(self, chosen, rival, @costs[id])
      }

      if best is some(found) and spent + places * @costs[id] > @cost(found) { break }
      if not chosen.has(id) { @search(story, chosen + [id], rest[index + 1..], edit best) }
    }

    prove every rival: List<ObjectId> {
      if @is_target(story, rival) { not can_become(chosen, [], rival) }
    } by {
      if can_become(chosen, [], rival) { splits(chosen, rival) }
    }
  }
}

fn CostedLife.consider(self, chosen: [ObjectId], edit best: List<ObjectId>?) {
  proved require chosen.size == case_size and are_distinct(chosen)
  claim @is_kept_or_made(best, old best, chosen, [])
  claim every rival: List<ObjectId> {
    if @is_matched(rival, old best) or (is_just(@life, rival) and is_permutation(chosen, rival)) {
      @is_matched(rival, best)
    }
  }

  listed = chosen.sorted_by(id => @life.place_of(id))
  prove are_distinct(listed) and is_listed(@life, listed)
  prove every rival: List<ObjectId> {
    if is_just(@life, rival) and is_permutation(chosen, rival) {
      is_just(@life, listed) and @is_matched(rival, listed)
    }
  } by {
    listing_matches(self, listed, rival)
  }

  if best is some(found) and @rank(found) <= @rank(listed) { return }
  if @life.justice(@life.reading_of(listed)) == decade_count { best = listed }
}

// Whether the story would win if it explained all that's still to come. It loses a tie to any story
// that's listed before it.
fn CostedLife.can_win(self, story: Story, chosen: [ObjectId]) -> Bool {
  most = @votes(story, chosen) + case_size - chosen.size
  Story.all.all(other => @votes(other, chosen) + Int(Int(other) < Int(story)) <= most)
}

fn CostedLife.votes(self, story: Story, chosen: [ObjectId]) -> Int {
  chosen.count(id => explains(story, @life.exhibit(id)))
}

// Whether visitors would take this object as evidence for a part of the story that's wrong.
fn CostedLife.misleads(self, story: Story, id: ObjectId) -> Bool {
  decade = decade_of(@life.year_of(id))
  story.theme_in(decade) != @life.truth[decade] and explains(story, @life.exhibit(id))
}

// A decade that the story gets wrong can only be put right by an object that looks like the truth.
fn CostedLife.missing_exception(self, story: Story, chosen: [ObjectId]) -> Decade? {
  decades.first_where(
    decade => story.theme_in(decade) != @life.truth[decade]
      and not chosen.any(id => @is_honest_about(id, decade))
  )
}

fn CostedLife.is_honest_about(self, id: ObjectId, decade: Decade) -> Bool {
  decade_of(@life.year_of(id)) == decade and @life.is_honest(id)
}

// This can only rise as objects are added, so the search can leave a case that already costs more.
fn CostedLife.cost(self, chosen: [ObjectId]) -> Int {
  claim result == @total(chosen)

  chosen.sum(id => Int(@costs[id]))
}

fn CostedLife.rank(self, chosen: [ObjectId]) -> (Int, List<Int>) {
  claim result.0 == @total(chosen) and result.1 == places_of(@life, chosen)

  (@cost(chosen), chosen.map(id => @life.place_of(id)))
}
