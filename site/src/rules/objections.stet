// What the people who knew her make of the visitors' story.
import ./life { Acquaintance, Life }
import ./themes { Theme }
import ./visitors { Reading }
import ./years { Decade, Span, Year, decade_of, decades, years_of }

// In these years, visitors believe one thing, and the speaker saw another.
pub data Objection { years: Span, believed: Theme, truth: Theme }

pub fn objections(life: Life, person: Acquaintance, reading: Reading) -> List<Objection> {
  // They dispute only years when they knew her.
  claim every objection in result {
    person.knew.from <= objection.years.from and objection.years.to <= person.knew.to
  }

  // They never mislead the player, by disputing what's true or what wasn't said, or by a wrong
  // correction.
  claim every objection in result {
    objection.believed != objection.truth and every year: Year {
      if objection.years.has(year) {
        objection.believed == reading.beliefs[decade_of(year)].theme
          and objection.truth == life.truth[decade_of(year)]
      }
    }
  }

  // Nor do they let a mistake about those years pass, so their silence can be trusted.
  claim every year: Year {
    if person.knew.has(year)
        and reading.beliefs[decade_of(year)].theme != life.truth[decade_of(year)] {
      any objection in result { objection.years.has(year) }
    }
  }

  // They go through the years in order, and raise no mistake twice.
  claim every i in 1..result.size { result[i - 1].years.to < result[i].years.from }

  decades.filter_map(decade => dispute(life, person, reading, decade))
}

fn dispute(life: Life, person: Acquaintance, reading: Reading, decade: Decade) -> Objection? {
  shared = try person.knew.overlap(years_of(decade))
  (believed, truth) = (reading.beliefs[decade].theme, life.truth[decade])
  if believed == truth { return none }
  Objection { years: shared, believed, truth }
}
