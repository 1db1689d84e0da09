// The just case that's nearest to the player's. Unlike the generator's search, which has to stay as
// it is so that lives do, this one misses no case, however clever.
import ./curation { Curation }
import ./life { Life, ObjectId, case_size }
import ./stories { Story }
import ./visitors { believe, choose_story }
import ./years { Decade, decade_count, decade_of, decades }

// One swap outweighs a whole case of objects that don't look like the truth.
const swap_cost = case_size + 1

data Museum { life: Life, boxes: List<List<ObjectId>>, shown: List<ObjectId> }

// Returns it in the boxes' order, or none if the museum has no just case yet.
pub fn nearest_just_case(lived: Life, progress: Curation) -> List<ObjectId>? {
  boxes = decades.map(decade => progress.box(lived, decade))
  nearest_in(Museum { life: lived, boxes, shown: progress.shown })
}

fn nearest_in(museum: Museum) -> List<ObjectId>? {
  var best: List<ObjectId>? = none
  for story in Story.all { museum.search(story, 0, [], edit best) }

  best
}

// Tries each way of going on from `chosen`, with this decade's box and the later ones, in which
// visitors might choose this story.
fn Museum.search(
  self,
  story: Story,
  decade: Decade,
  chosen: [ObjectId],
  edit best: List<ObjectId>?,
) {
  if best is some(found) and @cost(chosen) > @cost(found) { return }

  if chosen.size + @exceptions_after(story, decade) < case_size {
    for id in @boxes[decade] {
      if chosen.last() is some(last) and @life.place_of(id) <= @life.place_of(last) { continue }
      @search(story, decade, chosen + [id], edit best)
    }
  }

  exhibits = chosen.map(id => @life.exhibit(id))
  if believe(story, decade, exhibits).theme != @life.truth[decade] { return }
  if decade + 1 < decade_count { return @search(story, decade + 1, chosen, edit best) }
  if chosen.size < case_size or choose_story(exhibits) != story { return }
  if best is some(found) and @rank(found) <= @rank(chosen) { return }
  best = copy chosen
}

// Each later decade that the story gets wrong needs a place in the case.
fn Museum.exceptions_after(self, story: Story, decade: Decade) -> Int {
  decades.count(later => later > decade and story.theme_in(later) != @life.truth[later])
}

// This can only rise as objects are added, so the search can leave a case that already costs more.
fn Museum.cost(self, chosen: [ObjectId]) -> Int {
  swap_cost * chosen.count(id => not @shown.has(id)) + chosen.count(id => not @life.is_honest(id))
}

fn Museum.rank(self, chosen: [ObjectId]) -> (Int, List<Int>) {
  (@cost(chosen), chosen.map(id => @life.place_of(id)))
}
