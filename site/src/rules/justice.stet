// What it is for a case to do her justice. The claims of the hints, of their search and of the
// generator's search all rest on this.
import ./life { Life, ObjectId }
import ./years { Decade }

// Whether this is a full case, from which visitors get every decade right.
pub spec fn is_just(life: Life, shown: [ObjectId]) -> Bool {
  shown.size == 6 and are_distinct(shown) and every decade: Decade {
    life.reading_of(shown).beliefs[decade].theme == life.truth[decade]
  }
}

pub spec fn are_distinct(ids: [ObjectId]) -> Bool {
  every later in 0..ids.size {
    every earlier in 0..later { ids[earlier] != ids[later] }
  }
}
