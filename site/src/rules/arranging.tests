import ./curation { Curation }
import ./life { ObjectId }

// A game in which the case has these objects, and the same six have been exhibited this many times.
pub fn arranged(ids: [ObjectId], exhibited: [ObjectId], times: Size) -> Curation {
  var progress = Curation()
  for id in exhibited { expect progress.put_in(id) }
  for _ in 0..times {
    progress.open()
    progress.close()
  }

  for id in exhibited { progress.take_out(id) }
  for id in ids { expect progress.put_in(id) }
  progress
}

// In the first bequest, this earns one signature at the first opening and two at the second.
pub const prodigy: List<ObjectId> = [53, 48, 30, 35, 17, 36]

// This does justice to the first bequest.
pub const just: List<ObjectId> = [20, 64, 60, 17, 34, 46]
