// Why the search for the nearest just case misses nothing. A rival is any other just case.
part of nearest

// Whether this is a just case from which visitors take this story.
spec fn CostedLife.is_target(self, story: Story, rival: [ObjectId]) -> Bool {
  opaque
  is_just(@life, rival) and @life.reading_of(rival).story == story
}

// Whether adding objects from `rest` to `chosen` can make the rival.
spec fn can_become(chosen: [ObjectId], rest: [ObjectId], rival: [ObjectId]) -> Bool {
  (every id in chosen { rival.has(id) }) and every id in rival { chosen.has(id) or rest.has(id) }
}

spec fn CostedLife.total(self, ids: [ObjectId]) -> Int { ids.sum(id => Int(@costs[id])) }

spec fn places_of(lived: Life, ids: [ObjectId]) -> [Int] { ids.map(id => lived.place_of(id)) }

// Whether the best so far ranks no worse than the rival.
spec fn CostedLife.is_matched(self, rival: [ObjectId], best: List<ObjectId>?) -> Bool {
  best is some(found)
    and @total(found) <= @total(rival)
    and if is_listed(@life, rival) and @total(found) == @total(rival) {
      places_of(@life, found) <= places_of(@life, rival)
    }
}

// Whether the best is as it was before, or is a just case of these objects.
spec fn CostedLife.is_kept_or_made(
  self,
  best: List<ObjectId>?,
  before: List<ObjectId>?,
  chosen: [ObjectId],
  rest: [ObjectId],
) -> Bool {
  best == before
    or (best is some(six)
      and is_just(@life, six)
      and is_listed(@life, six)
      and every id in six { chosen.has(id) or rest.has(id) })
}

spec fn CostedLife.is_cheapest_first(self, ids: [ObjectId]) -> Bool {
  every later in 0..ids.size {
    every earlier in 0..later { @costs[ids[earlier]] <= @costs[ids[later]] }
  }
}

proof fn counts_once(ids: [ObjectId], id: ObjectId) {
  require are_distinct(ids)

  claim ids.count_of(id) == Int(ids.has(id))

  if ids.size > 0 { counts_once(ids[..ids.size - 1], id) }
}

// A rival is the objects that have been chosen from it, and the others.
proof fn splits(chosen: [ObjectId], rival: [ObjectId]) {
  require are_distinct(chosen), are_distinct(rival), every id in chosen { rival.has(id) }

  spec others = rival.filter(id => not chosen.has(id))
  claim is_permutation(chosen + others, rival) and chosen.size + others.size == rival.size

  prove every id: ObjectId { (chosen + others).count_of(id) == rival.count_of(id) } by {
    counts_once(chosen, id)
  }
}

proof fn rest_costs_at_least(
  costed: CostedLife,
  chosen: [ObjectId],
  rival: [ObjectId],
  least: Int,
) {
  require are_distinct(chosen), are_distinct(rival), every id in chosen { rival.has(id) }
  require every id in rival { chosen.has(id) or costed.costs[id] >= least }

  claim costed.total(chosen) + (rival.size - chosen.size) * least <= costed.total(rival)

  splits(chosen, rival)
  others = rival.filter(id => not chosen.has(id))
  prove others.sum(id => Int(costed.costs[id])) >= others.size * least
}

proof fn part_can_win(costed: CostedLife, story: Story, chosen: [ObjectId], rival: [ObjectId]) {
  require costed.is_target(story, rival), are_distinct(chosen), every id in chosen { rival.has(id) }

  claim costed.can_win(story, chosen)

  splits(chosen, rival)
  exhibits = rival.map(id => costed.life.exhibit(id))
  prove every other: Story {
    costed.votes(other, rival) == visitors.count_explained(other, exhibits)
  }

  prove every other: Story {
    0 <= costed.votes(other, rival) - costed.votes(other, chosen) <= case_size - chosen.size
  }
}

proof fn has_exception(costed: CostedLife, story: Story, rival: [ObjectId], decade: Decade) {
  require costed.is_target(story, rival), story.theme_in(decade) != costed.life.truth[decade]

  claim any id in rival { costed.is_honest_about(id, decade) }
  claim every id in rival {
    decade_of(costed.life.year_of(id)) != decade or not explains(story, costed.life.exhibit(id))
  }

  // Visitors have this decade right and their story doesn't, so they made an exception of it.
  prove costed.life.reading_of(rival).beliefs[decade].basis == :exception
}

proof fn nothing_misleads(costed: CostedLife, story: Story, rival: [ObjectId]) {
  require costed.is_target(story, rival)

  claim every id in rival { not costed.misleads(story, id) }
}

proof fn listing_matches(costed: CostedLife, listed: List<ObjectId>, rival: [ObjectId]) {
  require is_just(costed.life, rival), is_permutation(listed, rival), is_listed(costed.life, listed)

  claim is_just(costed.life, listed) and costed.is_matched(rival, listed)

  life.any_order_is_read_alike(costed.life, listed, rival)
  if is_listed(costed.life, rival) {
    permutation_sorted(listed, rival, (a, b) => lies_before(costed.life, a, b))
  }
}

proof fn cost_counts(costed: CostedLife, shown: [ObjectId], six: [ObjectId]) {
  require every id: ObjectId {
    costed.costs[id] == 7 * Int(not shown.has(id)) + Int(not costed.life.is_honest(id))
  }

  claim costed.total(six)
    == 7 * swaps_to(six, shown) + six.size - count_true_faces(costed.life, six)

  if six.size > 0 { cost_counts(costed, shown, six[..six.size - 1]) }
}

proof fn rank_is_nearness(
  costed: CostedLife,
  shown: [ObjectId],
  six: List<ObjectId>,
  rival: [ObjectId],
) {
  require every id: ObjectId {
    costed.costs[id] == 7 * Int(not shown.has(id)) + Int(not costed.life.is_honest(id))
  }

  require six.size == 6, rival.size == 6, costed.is_matched(rival, six)

  claim is_as_near(costed.life, shown, six, rival)

  cost_counts(costed, shown, six)
  cost_counts(costed, shown, rival)
}

// A full case that's no swaps from a just one is that case, in some order.
pub proof fn no_swaps_from_just(lived: Life, just: [ObjectId], shown: [ObjectId]) {
  require is_just(lived, just), shown.size == 6, are_distinct(shown)

  claim if swaps_to(just, shown) == 0 { is_just(lived, shown) }

  if swaps_to(just, shown) == 0 {
    splits(just, shown)
    life.any_order_is_read_alike(lived, just, shown)
  }
}
