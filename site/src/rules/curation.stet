// The player's progress: what's in the case, and the exhibitions that have opened. Saved games fix
// the names of these phases and fields.
import json { Json }
import ./life {
  AcquaintanceId, Life, ObjectId, acquaintance_count, case_size, inherited_count, keepsake_of,
  object_count,
}
import ./years { Decade, decade_of }

pub const exhibition_count = 3

pub type Phase = arranging | opening | finished

pub type Curation {
  pub readonly shown: List<ObjectId>,
  pub readonly exhibitions: List<List<ObjectId>>,
  pub readonly phase: Phase,
}
  // Only six fit, none is there twice, and the museum shows only what it has been given.
  claim @shown.size <= case_size
  // allow(slow-guard): the list has at most six items.
  claim every id in @shown { @shown.count(other => other == id) == 1 }
  claim every id in @shown { id < inherited_count + guests_by(@exhibitions.size) }
  // There are three exhibitions, each of a full case, and no arranging after the last.
  claim @exhibitions.size <= exhibition_count
  claim every exhibition in @exhibitions { exhibition.size == case_size }
  claim if @phase == :arranging {
    @exhibitions.size < exhibition_count
  } else {
    @exhibitions.last() == @shown
  }
  claim if @phase == :finished { @exhibitions.size == exhibition_count }

pub Curation is Json

// Returns how many acquaintances have come by the given exhibition. The last to come are at the
// second, so that there's still time to use their keepsakes.
pub fn guests_by(exhibition: Int) -> Int {
  match exhibition {
    0 => 0
    1 => 3
    else => acquaintance_count
  }
}

pub fn Curation.new() -> Curation {
  claim result.shown.is_empty() and result.exhibitions.is_empty() and result.phase == :arranging

  Curation { shown: [], exhibitions: [], phase: :arranging }
}

// Returns which exhibition is being arranged or shown, counting from 1.
pub fn Curation.number(self) -> Int {
  claim 1 <= result <= 3
  claim @exhibitions.size == if @phase == :arranging { result - 1 } else { result }

  if @phase == :arranging { @exhibitions.size + 1 } else { @exhibitions.size }
}

pub fn Curation.guest_count(self) -> Int {
  claim result == [0, 3, 5, 5][@exhibitions.size]

  guests_by(@exhibitions.size)
}

pub fn Curation.owns(self, id: ObjectId) -> Bool {
  // The museum has the sixty from the start, and each keepsake from when its giver comes.
  claim if id < 60 { result }
  claim every giver: AcquaintanceId {
    if id == keepsake_of(giver) { result == (giver < @guest_count()) }
  }

  // Nothing arrives too late for the last case.
  claim if @number() == 3 { result }

  id < inherited_count + @guest_count()
}

pub fn Curation.is_full(self) -> Bool { @shown.size == case_size }

// Returns false if the object can't go in.
pub fn Curation.put_in(edit self, id: ObjectId) -> Bool {
  claim result
    == old (@phase == :arranging and @shown.size < 6 and @owns(id) and not @shown.has(id))
  claim if result {
    identical(self, Curation { ..old self, shown: @shown }) and @shown == old @shown + [id]
  } else {
    identical(self, old self)
  }

  if @phase != :arranging or @is_full() or not @owns(id) or @shown.has(id) { return false }
  @shown.push(id)
  true
}

pub fn Curation.take_out(edit self, id: ObjectId) {
  claim identical(self, Curation { ..old self, shown: @shown })
  claim if old @phase == :arranging {
    @shown == (old @shown).filter(other => other != id)
  } else {
    identical(self, old self)
  }

  if @phase == :arranging { @shown.retain(other => other != id) }
}

// A second press does nothing, so it can't use up an exhibition.
pub fn Curation.open(edit self) {
  claim if old (@phase == :arranging and @shown.size == 6) {
    @phase == :opening and @exhibitions == old @exhibitions + [old @shown]
  } else {
    identical(self, old self)
  }

  if @phase != :arranging or not @is_full() { return }
  @exhibitions.push(@shown)
  @phase = :opening
}

pub fn Curation.close(edit self) {
  claim @phase != :opening and @shown == old @shown and @exhibitions == old @exhibitions

  if @phase != :opening { return }
  @phase = if @exhibitions.size < exhibition_count { :arranging } else { :finished }
}

// Returns the museum's objects from one decade, oldest first.
pub fn Curation.box(self, lived: Life, decade: Decade) -> List<ObjectId> {
  claim every id: ObjectId {
    result.has(id) == (@owns(id) and decade_of(lived.year_of(id)) == decade)
  }

  claim every id: ObjectId { result.count(other => other == id) <= 1 }
  claim every i in 1..result.size { lived.year_of(result[i - 1]) <= lived.year_of(result[i]) }

  var found = List<ObjectId>()
  for id in 0..object_count {
    invariant every other: ObjectId {
      found.has(other)
        == (other < id and @owns(other) and decade_of(lived.year_of(other)) == decade)
    }

    if @owns(id) and decade_of(lived.year_of(id)) == decade { found.push(id) }
  }

  found.sorted_by(id => lived.year_of(id))
}
