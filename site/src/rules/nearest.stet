// The just case that's nearest to the player's. Unlike the generator's search, which has to stay as
// it is so that lives do, this one misses no case, however clever.
import ./curation { Curation }
import ./life { Life, ObjectId, case_size, object_count }
import ./stories { Story }
import ./visitors { explains }
import ./years { Decade, decade_count, decade_of, decades }

// One swap outweighs a whole case of objects that don't look like the truth.
const swap_cost = case_size + 1

// `costs` has what it would cost to have each object in the case, by its id.
data Museum { life: Life, costs: List<Int> where it.size == object_count }

// Returns it in the boxes' order, or none if the museum has no just case yet.
pub fn nearest_just_case(lived: Life, progress: Curation) -> List<ObjectId>? {
  objects = decades.flat_map(decade => progress.box(lived, decade))
  nearest_among(lived, objects, progress.shown)
}

// Returns the nearest just case once the game is over, unless the player found one.
pub fn might_have_been(lived: Life, progress: Curation) -> List<ObjectId>? {
  if progress.phase != :finished { return none }
  if lived.justice(lived.reading_of(progress.shown)) == decade_count { return none }
  nearest_just_case(lived, progress)
}

fn nearest_among(lived: Life, objects: [ObjectId], shown: [ObjectId]) -> List<ObjectId>? {
  costs = List.filled_by(
    object_count,
    id => swap_cost * Int(not shown.has(id)) + Int(not lived.is_honest(id)),
  )
  museum = Museum { life: lived, costs }
  cheapest_first = objects.sorted_by(id => costs[id])
  var best: List<ObjectId>? = none
  for story in Story.all {
    museum.search(story, [], cheapest_first.filter(id => not museum.misleads(story, id)), edit best)
  }

  best
}

// Tries each way of filling the case from `rest` in which visitors might choose this story. `rest`
// has the cheapest objects first.
fn Museum.search(
  self,
  story: Story,
  chosen: [ObjectId],
  rest: [ObjectId],
  edit best: List<ObjectId>?,
) {
  if best is some(found) and @cost(chosen) > @cost(found) { return }
  if not @can_win(story, chosen) { return }
  if chosen.size == case_size { return @consider(chosen, edit best) }

  // Exceptions come first, since each can be made in few ways, and they leave few places to fill.
  if @missing_exception(story, chosen) is some(decade) {
    for id in rest {
      if @is_honest_about(id, decade) { @search(story, chosen + [id], rest, edit best) }
    }
  } else {
    spent = @cost(chosen)
    places = case_size - chosen.size
    for index, id in rest {
      if best is some(found) and spent + places * @costs[id] > @cost(found) { break }
      if not chosen.has(id) { @search(story, chosen + [id], rest[index + 1..], edit best) }
    }
  }
}

fn Museum.consider(self, chosen: [ObjectId], edit best: List<ObjectId>?) {
  listed = chosen.sorted_by(id => @life.place_of(id))
  if best is some(found) and @rank(found) <= @rank(listed) { return }
  if @life.justice(@life.reading_of(listed)) == decade_count { best = listed }
}

// Whether the story would win if it explained all that's still to come. It loses a tie to any story
// that's listed before it.
fn Museum.can_win(self, story: Story, chosen: [ObjectId]) -> Bool {
  most = @votes(story, chosen) + case_size - chosen.size
  Story.all.all(other => @votes(other, chosen) + Int(Int(other) < Int(story)) <= most)
}

fn Museum.votes(self, story: Story, chosen: [ObjectId]) -> Int {
  chosen.count(id => explains(story, @life.exhibit(id)))
}

// Whether visitors would take this object as evidence for a part of the story that's wrong.
fn Museum.misleads(self, story: Story, id: ObjectId) -> Bool {
  decade = decade_of(@life.year_of(id))
  story.theme_in(decade) != @life.truth[decade] and explains(story, @life.exhibit(id))
}

// A decade that the story gets wrong can only be put right by an object that looks like the truth.
fn Museum.missing_exception(self, story: Story, chosen: [ObjectId]) -> Decade? {
  decades.first_where(
    decade => story.theme_in(decade) != @life.truth[decade]
      and not chosen.any(id => @is_honest_about(id, decade))
  )
}

fn Museum.is_honest_about(self, id: ObjectId, decade: Decade) -> Bool {
  decade_of(@life.year_of(id)) == decade and @life.is_honest(id)
}

// This can only rise as objects are added, so the search can leave a case that already costs more.
fn Museum.cost(self, chosen: [ObjectId]) -> Int { chosen.sum(id => @costs[id]) }

fn Museum.rank(self, chosen: [ObjectId]) -> (Int, List<Int>) {
  (@cost(chosen), chosen.map(id => @life.place_of(id)))
}
