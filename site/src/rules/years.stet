// Every dancer's things date from the same eight decades, so a date means the same to a visitor
// whoever she was.

pub const decade_count = 8

pub type Year = Int where 1910 <= it <= 1989

// Decade 0 is the 1910s.
pub type Decade = Int where 0 <= it < decade_count

pub const decades: List<Decade> = [0, 1, 2, 3, 4, 5, 6, 7]

// A run of years, including both ends.
pub data Span { from: Year, to: Year } where from <= to

pub fn decade_of(year: Year) -> Decade {
  claim years_of(result).has(year)

  (year - 1910) / 10
}

pub fn years_of(decade: Decade) -> Span {
  claim every year: Year {
    (result.from <= year <= result.to) == (year / 10 == 191 + decade)
  }

  Span { from: 1910 + 10 * decade, to: 1919 + 10 * decade }
}

pub fn decade_name(decade: Decade) -> Text { "{years_of(decade).from}s" }

pub fn Span.has(self, year: Int) -> Bool {
  claim result == not (year < @from or year > @to)

  @from <= year <= @to
}

pub fn Span.overlap(self, other: Span) -> Span? {
  claim every year: Year {
    (result is some(shared) and shared.has(year)) == (@has(year) and other.has(year))
  }

  (from, to) = (max(@from, other.from), min(@to, other.to))
  if from > to { return none }
  Span { from, to }
}

pub fn Span.label(self) -> Text {
  if @from == @to { "{@from}" } else { "{@from}–{@to}" }
}
