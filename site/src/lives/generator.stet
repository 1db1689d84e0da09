// Makes up a life from a number. The same number always gives the same life.
import random { Rng }
import ../rules/life { Acquaintance, Dancer, Event, EventId, Life, Object, acquaintance_count }
import ../rules/solution { find_just_case }
import ../rules/years { Decade, Span, Year, decade_count, decades, years_of }
import ./chapter { Chapter, Tagged }
import ./childhood
import ./later
import ./names
import ./prime

const episodes_per_chapter = 3

// She threw away the two honest objects from this many decades, which leaves sixty of sixty-four.
const secret_count = 2

// A chapter, with the dates and names that it has in one life.
data Period {
  chapter: Chapter,
  years: List<Year>,
  home: Text,
  city: Text,
  abroad: Text,
  role: Text,
}

// Drafts lives until there's one that can be done justice.
pub fn generate(seed: Int) -> Life {
  claim find_just_case(result) is not none

  var rng = random.new(seed)
  loop {
    candidate = draft(edit rng)
    if find_just_case(candidate) is not none { return candidate }
  }
}

fn draft(edit rng: Rng) -> Life {
  dancer = draft_dancer(edit rng)
  periods = draft_periods(edit rng, dancer.home)
  witnessed = rng.sample(decades, acquaintance_count)

  // Each secret has a witness, whose keepsake is then the only honest object from its decade.
  secrets = rng.sample(witnessed, secret_count)
  var objects = decades.flat_map(decade => bequest(periods[decade], decade, secrets.has(decade)))

  // A chapter lists its honest objects first, which would give them away.
  rng.shuffle(edit objects)
  objects.append(witnessed.map(decade => keepsake(periods[decade], decade)))

  Life {
    dancer,
    truth: periods.map(period => period.chapter.theme),
    events: periods.flat_map(period => period.events()),
    objects,
    acquaintances: witnessed.map(decade => draft_acquaintance(edit rng, periods, decade)),
  }
}

fn pick<T: Copy>(edit rng: Rng, items: [T]) -> T { items[rng.below(items.size)] }

fn draft_dancer(edit rng: Rng) -> Dancer {
  origin = pick(edit rng, names.origins)
  first_name = pick(edit rng, origin.first_names)
  surname = pick(edit rng, origin.surnames)
  Dancer {
    name: "{first_name} {surname}",
    home: origin.home,
    born: rng.between(1901, 1903),
    died: 1990,
  }
}

fn draft_periods(edit rng: Rng, home: Str) -> List<Period> {
  var chapters = rng.sample(childhood.chapters, 1)
  chapters.append(rng.sample(prime.chapters, 3))
  chapters.append(rng.sample(later.chapters, 4))
  cities = rng.sample(names.cities, names.cities.size)
  role = pick(edit rng, names.roles)

  var periods = List<Period>(), moves = 0
  for decade, chapter in chapters {
    // Each episode has its own third of the decade, which keeps them in order.
    start = years_of(decade).from
    years = [(0, 2), (3, 6), (7, 9)].map(((low, high)) => Year(start + rng.between(low, high)))
    periods.push(Period {
      chapter,
      years,
      home,
      city: cities[moves],
      abroad: cities[moves + 1],
      role,
    })

    if chapter.theme == :exile { moves += 1 }
  }

  periods
}

// A witness saw all of their own chapter's events, and some stayed in touch into the next decade.
fn draft_acquaintance(edit rng: Rng, periods: [Period], decade: Decade) -> Acquaintance {
  period = periods[decade]
  span = years_of(decade)
  could_stay = periods.get(decade + 1) is some(next) and next.chapter.theme != :solitude
  from = rng.between(span.from, period.years[0])
  to = if could_stay and rng.chance(0.4) {
    span.to + rng.between(2, 7)
  } else {
    rng.between(period.years[episodes_per_chapter - 1], span.to)
  }

  witness = period.chapter.witness
  Acquaintance {
    name: witness.name,
    is_man: witness.is_man,
    relation: witness.relation,
    knew: Span { from, to },
    knew_best: decade,
    testimony: witness.testimony,
  }
}

fn event_id(decade: Decade, episode: Int) -> EventId { decade * episodes_per_chapter + episode }

fn bequest(period: Period, decade: Decade, is_secret: Bool) -> List<Object> {
  var objects = List<Object>()
  for index, episode in period.chapter.episodes {
    objects.append(episode.objects.map(tagged => period.object(tagged, event_id(decade, index))))
  }

  if is_secret {
    objects.retain(object => object.kind.face != period.chapter.theme)
  }

  objects
}

fn keepsake(period: Period, decade: Decade) -> Object {
  period.object(period.chapter.witness.keepsake, event_id(decade, episodes_per_chapter - 1))
}

fn Period.object(self, tagged: Tagged, event: EventId) -> Object {
  (kind, tag) = tagged
  Object { kind, tag: @fill_in(tag), event }
}

fn Period.events(self) -> List<Event> {
  List.filled_by(episodes_per_chapter, index => {
    Event { year: @years[index], account: @fill_in(@chapter.episodes[index].account) }
  })
}

fn Period.fill_in(self, text: Str) -> Text {
  text
    .replace("[home]", @home)
    .replace("[city]", @city)
    .replace("[abroad]", @abroad)
    .replace("[role]", @role)
}
