import random
import ../lives/generator { generate }
import ../lives/solvable { find_just_case }
import ./arranging { arranged, prodigy }

test "the Prodigy case has no just case near it or far, until the last keepsakes come" {
  lived = generate(1)
  expect nearest_just_case(lived, arranged(prodigy, prodigy, each(0, 1))) is none
  nearest = nearest_just_case(lived, arranged(prodigy, prodigy, 2)) else []
  expect nearest.map(id => lived.name_of(id)) == [
    "Mask, 1919", "Tiara, 1927", "Metronome, 1948", "Red flag, 1956", "Empty purse, 1960",
    "Scent bottle, 1972",
  ]
}

// The model tries every six of the objects, which are given in the boxes' order.
fn plain_nearest(lived: Life, objects: [ObjectId], shown: [ObjectId]) -> List<ObjectId>? {
  just = selections(objects, 6)
    .filter(six => lived.reading_of(six).beliefs.map(belief => belief.theme) == lived.truth)
  fewest = try just.map(six => shown.count(id => not six.has(id))).min()
  near = just.filter(six => shown.count(id => not six.has(id)) == fewest)
  most = try near.map(six => count_honest(lived, six)).max()
  near
    .filter(six => count_honest(lived, six) == most)
    .min_by(six => six.map(id => objects.find(id) else panic("it came from there")))
}

fn count_honest(lived: Life, six: [ObjectId]) -> Int {
  six.count(id => lived.objects[id].kind.face == lived.truth[lived.year_of(id) / 10 - 191])
}

fn selections(objects: [ObjectId], size: Int) -> List<List<ObjectId>> {
  if size == 0 { return [[]] }
  if objects.size < size { return [] }
  selections(objects[1..], size - 1).map(rest => [objects[0]] + rest)
    + selections(objects[1..], size)
}

test "in a small museum, the search agrees with trying every six" {
  set_time_limit(120s)
  var rng = random.new(1), distances = Set<Int?>()
  for _ in 0..150 {
    lived = generate(1 + rng.below(99_999))
    all = decades.flat_map(decade => arranged([], prodigy, 2).box(lived, decade))

    // Few museums this small would have a just case, so most of one is put in.
    planted = rng.sample(find_just_case(lived) else [], 5 + rng.below(2))
    kept = planted + rng.sample(all, 11)
    objects = all.filter(id => kept.has(id))
    shown = rng.sample(objects, 6)
    expected = plain_nearest(lived, objects, shown)
    expect nearest_among(lived, objects, shown) == expected
    distances.add(expected.map(six => six.count(id => not shown.has(id))))
  }

  expect distances.has(none) and distances.size >= 6
}

// The search is quick because a story's exceptions leave at most three places to fill.
test "no story is true of more than five decades" (seed: u16) {
  lived = generate(seed)
  expect Story.all.all(story => decades.count(it => story.theme_in(it) == lived.truth[it]) <= 5)
}

// These took the most work, of the cases that were tried in measuring it.
const hardest: List<(Int, Size, List<ObjectId>)> = [
  (1110, 1, [47, 44, 10, 0, 39, 14]),
  (1110, 2, [30, 9, 10, 56, 35, 49]),
  (321, 2, [15, 59, 41, 28, 13, 1]),
]

test "the longest searches that are known end with a just case" {
  (bequest, held, shown) = each(hardest)
  lived = generate(bequest)
  six = nearest_just_case(lived, arranged(shown, prodigy, held)) else panic("it found none")
  expect lived.justice(lived.reading_of(six)) == 8
}
