// Why the search for the nearest just case misses nothing. A rival is any other just case.
part of nearest

// Whether this is a just case from which visitors take this story.
spec fn Museum.is_target(self, story: Story, rival: [ObjectId]) -> Bool {
  opaque
  is_just(@life, rival) and @life.reading_of(rival).story == story
}

// Whether adding objects from `rest` to `chosen` can make the rival.
spec fn can_become(chosen: [ObjectId], rest: [ObjectId], rival: [ObjectId]) -> Bool {
  (every id in chosen { rival.has(id) }) and every id in rival { chosen.has(id) or rest.has(id) }
}

spec fn Museum.total(self, ids: [ObjectId]) -> Int { ids.sum(id => Int(@costs[id])) }

spec fn places_of(lived: Life, ids: [ObjectId]) -> [Int] { ids.map(id => lived.place_of(id)) }

// Whether the best so far ranks no worse than the rival.
spec fn Museum.is_matched(self, rival: [ObjectId], best: List<ObjectId>?) -> Bool {
  best is some(found)
    and @total(found) <= @total(rival)
    and if is_listed(@life, rival) and @total(found) == @total(rival) {
      places_of(@life, found) <= places_of(@life, rival)
    }
}

// Whether the best is as it was before, or is a just case of these objects.
spec fn Museum.is_kept_or_made(
  self,
  best: List<ObjectId>?,
  before: List<ObjectId>?,
  chosen: [ObjectId],
  rest: [ObjectId],
) -> Bool {
  best == before
    or (best is some(six)
      and is_just(@life, six)
      and is_listed(@life, six)
      and every id in six { chosen.has(id) or rest.has(id) })
}

spec fn Museum.is_cheapest_first(self, ids: [ObjectId]) -> Bool {
  every later in 0..ids.size {
    every earlier in 0..later { @costs[ids[earlier]] <= @costs[ids[later]] }
  }
}

proof fn counts_once(ids: [ObjectId], id: ObjectId) {
  require are_distinct(ids)

  claim ids.count_of(id) == Int(ids.has(id))

  if ids.size > 0 { counts_once(ids[..ids.size - 1], id) }
}

// A rival is the objects that have been chosen from it, and the others.
proof fn splits(chosen: [ObjectId], rival: [ObjectId]) {
  require are_distinct(chosen), are_distinct(rival), every id in chosen { rival.has(id) }

  spec others = rival.filter(id => not chosen.has(id))
  claim is_permutation(chosen + others, rival) and chosen.size + others.size == rival.size

  prove every id: ObjectId { (chosen + others).count_of(id) == rival.count_of(id) } by {
    counts_once(chosen, id)
  }
}

proof fn rest_costs_at_least(museum: Museum, chosen: [ObjectId], rival: [ObjectId], least: Int) {
  require are_distinct(chosen), are_distinct(rival), every id in chosen { rival.has(id) }
  require every id in rival { chosen.has(id) or museum.costs[id] >= least }

  claim museum.total(chosen) + (rival.size - chosen.size) * least <= museum.total(rival)

  splits(chosen, rival)
  others = rival.filter(id => not chosen.has(id))
  prove others.sum(id => Int(museum.costs[id])) >= others.size * least
}

proof fn part_can_win(museum: Museum, story: Story, chosen: [ObjectId], rival: [ObjectId]) {
  require museum.is_target(story, rival), are_distinct(chosen), every id in chosen { rival.has(id) }

  claim museum.can_win(story, chosen)

  splits(chosen, rival)
  exhibits = rival.map(id => museum.life.exhibit(id))
  prove every other: Story {
    museum.votes(other, rival) == visitors.count_explained(other, exhibits)
  }

  prove every other: Story {
    0 <= museum.votes(other, rival) - museum.votes(other, chosen) <= case_size - chosen.size
  }
}

proof fn has_exception(museum: Museum, story: Story, rival: [ObjectId], decade: Decade) {
  require museum.is_target(story, rival), story.theme_in(decade) != museum.life.truth[decade]

  claim any id in rival { museum.is_honest_about(id, decade) }
  claim every id in rival {
    decade_of(museum.life.year_of(id)) != decade or not explains(story, museum.life.exhibit(id))
  }

  // Visitors have this decade right and their story doesn't, so they made an exception of it.
  prove museum.life.reading_of(rival).beliefs[decade].basis == :exception
}

proof fn nothing_misleads(museum: Museum, story: Story, rival: [ObjectId]) {
  require museum.is_target(story, rival)

  claim every id in rival { not museum.misleads(story, id) }
}

proof fn listing_matches(museum: Museum, listed: List<ObjectId>, rival: [ObjectId]) {
  require is_just(museum.life, rival), is_permutation(listed, rival), is_listed(museum.life, listed)

  claim is_just(museum.life, listed) and museum.is_matched(rival, listed)

  life.any_order_is_read_alike(museum.life, listed, rival)
  if is_listed(museum.life, rival) {
    permutation_sorted(listed, rival, (a, b) => lies_before(museum.life, a, b))
  }
}

proof fn cost_counts(museum: Museum, shown: [ObjectId], six: [ObjectId]) {
  require every id: ObjectId {
    museum.costs[id] == 7 * Int(not shown.has(id)) + Int(not museum.life.is_honest(id))
  }

  claim museum.total(six)
    == 7 * swaps_to(six, shown) + six.size - count_true_faces(museum.life, six)

  if six.size > 0 { cost_counts(museum, shown, six[..six.size - 1]) }
}

proof fn rank_is_nearness(
  museum: Museum,
  shown: [ObjectId],
  six: List<ObjectId>,
  rival: [ObjectId],
) {
  require every id: ObjectId {
    museum.costs[id] == 7 * Int(not shown.has(id)) + Int(not museum.life.is_honest(id))
  }

  require six.size == 6, rival.size == 6, museum.is_matched(rival, six)

  claim is_as_near(museum.life, shown, six, rival)

  cost_counts(museum, shown, six)
  cost_counts(museum, shown, rival)
}

// A full case that's no swaps from a just one is that case, in some order.
pub proof fn no_swaps_from_just(lived: Life, just: [ObjectId], shown: [ObjectId]) {
  require is_just(lived, just), shown.size == 6, are_distinct(shown)

  claim if swaps_to(just, shown) == 0 { is_just(lived, shown) }

  if swaps_to(just, shown) == 0 {
    splits(just, shown)
    life.any_order_is_read_alike(lived, just, shown)
  }
}
