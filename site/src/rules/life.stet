// What really happened, and what it left behind.
import ./kinds { Kind }
import ./themes { Theme }
import ./visitors { Exhibit, Reading }
import ./years { Decade, Span, Year, decade_count, decade_of }

pub const case_size = 6
pub const inherited_count = 60
pub const acquaintance_count = 5
pub const object_count = inherited_count + acquaintance_count
pub const event_count = 24

pub type EventId = Int where 0 <= it < event_count
pub type AcquaintanceId = Int where 0 <= it < acquaintance_count

// The inherited objects come first, and then each acquaintance's keepsake.
pub type ObjectId = Int where 0 <= it < object_count

pub data Dancer { name: Text, home: Text, born: Int, died: Int }
pub data Event { year: Year, account: Text }

// An object has no date of its own, so it can't disagree with the one event that it belongs to.
pub data Object { kind: Kind, tag: Text, event: EventId }

// `testimony` is about the decade in which they knew her best.
pub data Acquaintance {
  name: Text,
  is_man: Bool,
  relation: Text,
  knew: Span,
  knew_best: Decade,
  testimony: Text,
}

// `truth` has the real theme of each decade.
pub data Life {
  dancer: Dancer,
  truth: List<Theme> where it.size == decade_count,
  events: List<Event> where it.size == event_count,
  objects: List<Object> where it.size == object_count,
  acquaintances: List<Acquaintance> where it.size == acquaintance_count,
}

pub fn keepsake_of(giver: AcquaintanceId) -> ObjectId { inherited_count + giver }

pub fn giver_of(id: ObjectId) -> AcquaintanceId? {
  claim (result is none) == (id < 60)
  claim if result is some(giver) { keepsake_of(giver) == id }

  AcquaintanceId.of(id - inherited_count)
}

pub fn Life.year_of(self, id: ObjectId) -> Year { @events[@objects[id].event].year }

pub fn Life.name_of(self, id: ObjectId) -> Text { "{@objects[id].kind.noun}, {@year_of(id)}" }

pub fn Life.exhibit(self, id: ObjectId) -> Exhibit {
  Exhibit { kind: @objects[id].kind, year: @year_of(id) }
}

// Objects lie in the boxes in the order of this number: oldest first, and then by their ids.
pub fn Life.place_of(self, id: ObjectId) -> Int { @year_of(id) * object_count + id }

// Whether an object's face value is the truth about its decade.
pub fn Life.is_honest(self, id: ObjectId) -> Bool {
  @objects[id].kind.face == @truth[decade_of(@year_of(id))]
}

pub fn Life.oldest_first(self, shown: [ObjectId]) -> List<ObjectId> {
  claim is_permutation(result, shown)
  claim every i in 1..result.size { @year_of(result[i - 1]) <= @year_of(result[i]) }

  // Objects of one year stay in the order that they stand in the case.
  claim every later in 0..result.size {
    every earlier in 0..later {
      if @year_of(result[earlier]) == @year_of(result[later]) {
        any j in 0..shown.size {
          shown[j] == result[later] and any i in 0..j { shown[i] == result[earlier] }
        }
      }
    }
  }

  shown.sorted_by(id => @year_of(id))
}

pub fn Life.reading_of(self, shown: [ObjectId]) -> Reading {
  // Visitors see every object in the case, as its own kind and with its own event's date.
  claim result == visitors.infer(shown.map(id => Exhibit {
    kind: @objects[id].kind,
    year: @events[@objects[id].event].year,
  }))

  visitors.infer(shown.map(id => @exhibit(id)))
}

// Two cases that look alike are read alike, however much the lives behind them differ.
pub proof fn only_the_case_counts(a: Life, in_a: [ObjectId], b: Life, in_b: [ObjectId]) {
  require in_a.size == in_b.size
  require every i in 0..in_a.size {
    a.objects[in_a[i]].kind == b.objects[in_b[i]].kind and a.year_of(in_a[i]) == b.year_of(in_b[i])
  }

  claim a.reading_of(in_a) == b.reading_of(in_b)
}

// Nor does it matter in what order the player put the objects in.
pub proof fn any_order_is_read_alike(lived: Life, a: [ObjectId], b: [ObjectId]) {
  require is_permutation(a, b)

  claim lived.reading_of(a) == lived.reading_of(b)

  visitors.order_makes_no_difference(a.map(id => lived.exhibit(id)), b.map(id => lived.exhibit(id)))
}

// Returns how many decades the visitors have right.
pub fn Life.justice(self, reading: Reading) -> Int {
  // Each decade that's right earns one point, and nothing else does.
  claim result == range_list(0, 8).count(it => reading.beliefs[it].theme == @truth[it])
  claim (result == decade_count)
    == (every decade: Decade { reading.beliefs[decade].theme == @truth[decade] })

  years.decades.count(decade => reading.beliefs[decade].theme == @truth[decade])
}
