// Makes up a life from a number. The same number always gives the same life.
import random { Rng }
import ../rules/life {
  Acquaintance, AcquaintanceId, Dancer, Event, EventId, Life, Object, acquaintance_count,
  event_count, keepsake_of,
}
import ../rules/years { Decade, Span, Year, decade_count, decade_of, decades, years_of }
import ./chapter { Chapter, Tagged }
import ./childhood
import ./later
import ./names
import ./prime
import ./solvable { find_just_case }

const episodes_per_chapter = 3

// She threw away the two honest objects from this many decades, which leaves sixty of sixty-four.
const secret_count = 2

// A chapter, with the dates and names that it has in one life.
data Period {
  chapter: Chapter,
  years: List<Year> where it.size == episodes_per_chapter,
  home: Text,
  city: Text,
  abroad: Text,
  role: Text,
}

// Drafts lives until there's one that can be done justice.
pub fn generate(seed: Int) -> Life {
  claim find_just_case(result) is not none
  claim is_in_order(result.events)
  claim every giver: AcquaintanceId { was_there(result, giver) }
  claim every person in result.acquaintances { saw_each_decade_begin(person, result.events) }

  var rng = random.new(seed)
  loop {
    candidate = draft(edit rng)
    if find_just_case(candidate) is not none { return candidate }
  }
}

// Each decade has three events, and each event comes in a later year than the one before.
spec fn is_in_order(events: [Event]) -> Bool {
  every id in 0..events.size {
    decade_of(events[id].year) == id / 3 and (id == 0 or events[id - 1].year < events[id].year)
  }
}

// A guest met her in the decade that they testify about. They knew her at each of its events, and
// in the year of their keepsake.
spec fn was_there(lived: Life, giver: AcquaintanceId) -> Bool {
  person = lived.acquaintances[giver]
  decade_of(person.knew.from) == person.knew_best
    and person.knew.has(lived.year_of(keepsake_of(giver)))
    and every event in lived.events {
      decade_of(event.year) != person.knew_best or person.knew.has(event.year)
    }
}

// A guest speaks for every decade that their years reach, so they knew her at its first event.
spec fn saw_each_decade_begin(person: Acquaintance, events: [Event]) -> Bool {
  every year: Year {
    if person.knew.has(year) { person.knew.has(events[3 * decade_of(year)].year) }
  }
}

fn draft(edit rng: Rng) -> Life {
  claim is_in_order(result.events)
  claim every giver: AcquaintanceId { was_there(result, giver) }
  claim every person in result.acquaintances { saw_each_decade_begin(person, result.events) }

  dancer = draft_dancer(edit rng)
  periods = draft_periods(edit rng, dancer.home)
  witnessed = rng.sample(decades, acquaintance_count)

  // Each secret has a witness, whose keepsake is then the only honest object from its decade.
  secrets = rng.sample(witnessed, secret_count)
  var objects = decades.flat_map(decade => bequest(periods[decade], decade, secrets.has(decade)))

  // A chapter lists its honest objects first, which would give them away.
  rng.shuffle(edit objects)
  objects.append(witnessed.map(decade => keepsake(periods[decade], decade)))

  var acquaintances = List<Acquaintance>()
  for done, decade in witnessed {
    invariant acquaintances.size == done
    invariant every i, person in acquaintances {
      saw_all_of(person, periods[witnessed[i]], witnessed[i])
        and left_after_an_event(person, periods)
    }

    acquaintances.push(draft_acquaintance(edit rng, periods, decade))
  }

  Life {
    dancer,
    truth: periods.map(period => period.chapter.theme),
    events: events_of(periods),
    objects,
    acquaintances,
  }
}

fn pick<T: Copy>(edit rng: Rng, items: [T]) -> T { items[rng.below(items.size)] }

// Stet doesn't promise that `Rng.between` or `Rng.chance` will give the same numbers in its next
// release. Saved games depend on that, so this file keeps to below, float, sample and shuffle.
fn between(edit rng: Rng, low: Int, high: Int) -> Int { low + rng.below(high - low + 1) }

fn draft_dancer(edit rng: Rng) -> Dancer {
  origin = pick(edit rng, names.origins)
  first_name = pick(edit rng, origin.first_names)
  surname = pick(edit rng, origin.surnames)
  Dancer {
    name: "{first_name} {surname}",
    home: origin.home,
    born: between(edit rng, 1901, 1903),
    died: 1990,
  }
}

spec fn is_dated_in(period: Period, decade: Int) -> Bool {
  1910 + 10 * decade <= period.years[0] < period.years[1] < period.years[2] < 1920 + 10 * decade
}

fn draft_periods(edit rng: Rng, home: Str) -> List<Period> {
  claim every decade, period in result { is_dated_in(period, decade) }

  var chapters = rng.sample(childhood.chapters, 1)
  chapters.append(rng.sample(prime.chapters, 3))
  chapters.append(rng.sample(later.chapters, 4))
  cities = rng.sample(names.cities, names.cities.size)
  role = pick(edit rng, names.roles)

  var periods = List<Period>(), moves = 0
  for decade, chapter in chapters {
    // Each episode has its own third of the decade, which keeps them in order.
    start = years_of(decade).from
    years =
      [(0, 2), (3, 6), (7, 9)].map(((low, high)) => Year(start + between(edit rng, low, high)))
    periods.push(Period {
      chapter,
      years,
      home,
      city: cities[moves],
      abroad: cities[moves + 1],
      role,
    })

    if chapter.theme == :exile { moves += 1 }
  }

  periods
}

spec fn saw_all_of(person: Acquaintance, period: Period, decade: Decade) -> Bool {
  person.knew_best == decade
    and decade_of(person.knew.from) == decade
    and person.knew.from <= period.years[0]
    and period.years[2] <= person.knew.to
}

spec fn left_after_an_event(person: Acquaintance, periods: [Period]) -> Bool {
  last = decade_of(person.knew.to)
  last < periods.size and periods[last].years[0] <= person.knew.to
}

// A witness saw all of their own chapter's events, and some stayed in touch until the next chapter
// had begun.
fn draft_acquaintance(edit rng: Rng, periods: [Period], decade: Decade) -> Acquaintance {
  proved require every index, dated in periods { is_dated_in(dated, index) }
  claim saw_all_of(result, periods[decade], decade) and left_after_an_event(result, periods)

  period = periods[decade]
  span = years_of(decade)
  could_stay = periods.get(decade + 1) is some(next) and next.chapter.theme != :solitude
  from = between(edit rng, span.from, period.years[0])
  to = if could_stay and rng.float() < 0.4 {
    max(span.to + between(edit rng, 2, 7), periods[decade + 1].years[0])
  } else {
    between(edit rng, period.years[episodes_per_chapter - 1], span.to)
  }

  witness = period.chapter.witness
  Acquaintance {
    name: witness.name,
    is_man: witness.is_man,
    relation: witness.relation,
    knew: Span { from, to },
    knew_best: decade,
    testimony: witness.testimony,
  }
}

fn event_id(decade: Decade, episode: Int) -> EventId { decade * episodes_per_chapter + episode }

fn bequest(period: Period, decade: Decade, is_secret: Bool) -> List<Object> {
  var objects = List<Object>()
  for index, episode in period.chapter.episodes {
    objects.append(episode.objects.map(tagged => period.object(tagged, event_id(decade, index))))
  }

  if is_secret {
    objects.retain(object => object.kind.face != period.chapter.theme)
  }

  objects
}

fn keepsake(period: Period, decade: Decade) -> Object {
  claim result.event == 3 * decade + 2

  period.object(period.chapter.witness.keepsake, event_id(decade, episodes_per_chapter - 1))
}

fn Period.object(self, tagged: Tagged, event: EventId) -> Object {
  (kind, tag) = tagged
  Object { kind, tag: @fill_in(tag), event }
}

fn events_of(periods: [Period]) -> List<Event> {
  claim result.size == 24
  claim every id: EventId { result[id].year == periods[id / 3].years[id % 3] }

  List.filled_by(
    event_count,
    id => periods[id / episodes_per_chapter].event(id % episodes_per_chapter),
  )
}

fn Period.event(self, index: Int) -> Event {
  Event { year: @years[index], account: @fill_in(@chapter.episodes[index].account) }
}

fn Period.fill_in(self, text: Str) -> Text {
  text
    .replace("[home]", @home)
    .replace("[city]", @city)
    .replace("[abroad]", @abroad)
    .replace("[role]", @role)
}
