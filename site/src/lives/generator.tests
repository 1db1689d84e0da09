import ../rules/curation { Curation }
import ../rules/life { inherited_count, keepsake_of }
import ../rules/years { decade_of }

test "a number always gives the same life, and the next gives another" (seed: u16) {
  expect generate(seed) == generate(seed)
  expect generate(seed) != generate(Int(seed) + 1)
}

test "some six objects do her complete justice" (seed: u16) {
  life = generate(seed)
  shown = find_just_case(life) else panic("there's no such case")
  expect shown.size == 6 and Set.of(shown).size == 6
  expect life.reading_of(shown).beliefs.map(belief => belief.theme) == life.truth
}

test "a player can show those six at the third exhibition, and score eight" (seed: u16) {
  life = generate(seed)
  var progress = Curation()
  for id in 0..6 { expect progress.put_in(id) }
  for _ in 0..2 {
    progress.open()
    progress.close()
  }

  for id in 0..6 { progress.take_out(id) }
  for id in find_just_case(life) else [] { expect progress.put_in(id) }
  progress.open()
  progress.close()
  expect progress.phase == :finished and life.justice(life.reading_of(progress.shown)) == 8
}

// Whether `text` could be `written` with its names filled in.
fn is_filled_from(text: Str, written: Str) -> Bool {
  written.split('[').list().all(part => text.contains(part.cut(']').1 else part))
    and not text.has('[')
}

test "each object belongs to the event that it was written for, in a chapter that she lived" (
  seed: u16,
) {
  life = generate(seed)
  all_chapters = childhood.chapters + prime.chapters + later.chapters
  for object in life.objects {
    event = life.events[object.event]
    var matches = 0
    for chapter in all_chapters {
      if chapter.theme != life.truth[decade_of(event.year)] { continue }
      for index, episode in chapter.episodes {
        if not is_filled_from(event.account, episode.account) { continue }
        left = if index == 2 {
          episode.objects + [chapter.witness.keepsake]
        } else {
          episode.objects
        }

        matches += left.count(
          ((kind, tag)) => kind == object.kind and is_filled_from(object.tag, tag)
        )
      }
    }

    expect matches == 1
  }
}

test "events are in order, none happens twice, and each left something to the museum" (seed: u16) {
  life = generate(seed)
  expect Set.of(life.events.map(event => event.account)).size == 24
  for id, event in life.events {
    if id > 0 { expect life.events[id - 1].year < event.year }
    expect life.objects[..inherited_count].any(object => object.event == id)
  }
}

test "each keepsake dates from a year when its giver knew her" (seed: u16) {
  life = generate(seed)
  for id, person in life.acquaintances {
    year = life.year_of(keepsake_of(id))
    expect person.knew.has(year) and decade_of(year) == person.knew_best
  }
}

test "two decades have nothing among the sixty that looks like the truth" (seed: u16) {
  life = generate(seed)
  var honest = Set<Int>()
  for id in 0..60 {
    decade = decade_of(life.year_of(id))
    if life.objects[id].kind.face == life.truth[decade] { honest.add(decade) }
  }

  expect honest.size == 6

  // A keepsake makes up for each.
  for id in 60..65 {
    decade = decade_of(life.year_of(id))
    expect life.objects[id].kind.face == life.truth[decade]
    honest.add(decade)
  }

  expect honest.size == 8
}

test "each of the familiar stories is the way to do justice to some life" {
  set_time_limit(120s)
  var found = Set<Text>()
  for seed in 1..=200 {
    life = generate(seed)
    found.add(life.reading_of(find_just_case(life) else []).story.title)
  }

  expect found.size == 8
}

test "Minette, who remembers her in hospital, still knew her when she fell" {
  life = generate(76)
  (guest, fall) = (life.acquaintances[4], life.events[6])
  expect guest.name == "Minette" and decade_of(guest.knew.to) == decade_of(fall.year)
  expect fall == Event { year: 1932, account: "She fell through an open trap during Ondine." }
  expect guest.knew.has(fall.year)
}
