// How visitors get from a glass case to a life. Nothing here imports the dancer's real life, so
// they can't go by her tags, or by anything that stays in the storeroom.
import ./kinds { Kind }
import ./stories { Story }
import ./themes { Theme }
import ./years { Decade, Year, decade_count, decade_of }

// All that a visitor can see of an object.
pub data Exhibit { kind: Kind, year: Year }

// Why visitors believe what they do about a decade: the story explains an exhibit from it, its
// exhibits force an exception to the story, or it has none and the story fills the gap.
pub type Basis = evidence | exception | gap

// The visitors' claim about one decade.
pub data Belief { theme: Theme, basis: Basis }

// The life that visitors go home with, which has a belief for each decade.
pub data Reading { story: Story, beliefs: List<Belief> } where beliefs.size == decade_count

pub fn explains(story: Story, exhibit: Exhibit) -> Bool {
  claim every decade: Decade {
    if exhibit.year / 10 == 191 + decade {
      result == [exhibit.kind.face, exhibit.kind.stretch].has(story.arc[decade])
    }
  }

  theme = story.theme_in(decade_of(exhibit.year))
  exhibit.kind.face == theme or exhibit.kind.stretch == theme
}

pub fn count_explained(story: Story, exhibits: [Exhibit]) -> Int {
  claim result == exhibits.filter(exhibit => explains(story, exhibit)).size

  exhibits.count(exhibit => explains(story, exhibit))
}

pub fn choose_story(exhibits: [Exhibit]) -> Story {
  // No story explains more of the exhibits, and none that explains as many is simpler or listed
  // first.
  claim every other: Story {
    count_explained(other, exhibits) <= count_explained(result, exhibits)
  }

  claim every other: Story {
    if count_explained(other, exhibits) == count_explained(result, exhibits) {
      result.turns() <= other.turns() and Int(result) <= Int(other)
    }
  }

  // The list starts with the simplest, so the two ways of settling a tie never disagree.
  prove every first: Story {
    every second: Story { Int(first) > Int(second) or first.turns() <= second.turns() }
  }

  Story.all.min_by(story => (-count_explained(story, exhibits), story.turns()))
    else panic("there are no stories")
}

pub fn infer(exhibits: [Exhibit]) -> Reading {
  claim result.story == choose_story(exhibits)
  claim every decade: Decade {
    is_grounded(result.beliefs[decade], decade, result.story, exhibits)
  }

  story = choose_story(exhibits)
  Reading {
    story,
    beliefs: List.filled_by(decade_count, decade => believe(story, decade, exhibits)),
  }
}

// However the same exhibits are arranged, visitors go home with the same life.
pub proof fn order_makes_no_difference(a: [Exhibit], b: [Exhibit]) {
  require is_permutation(a, b)

  claim infer(a) == infer(b)

  permutation_has_same_items(a, b)
  prove infer(a).story == infer(b).story
  prove every decade: Decade { infer(a).beliefs[decade] == infer(b).beliefs[decade] }
}

// Visitors leave their story only for a decade's first exhibit, which they take at face value.
spec fn is_grounded(belief: Belief, decade: Decade, story: Story, exhibits: [Exhibit]) -> Bool {
  is_shown = any exhibit in exhibits { decade_of(exhibit.year) == decade }
  fits = any exhibit in exhibits {
    decade_of(exhibit.year) == decade and explains(story, exhibit)
  }

  match belief.basis {
    :gap => not is_shown and belief.theme == story.theme_in(decade)
    :evidence => fits and belief.theme == story.theme_in(decade)
    :exception => not fits and any exhibit in exhibits {
      decade_of(exhibit.year) == decade
        and exhibit.kind.face == belief.theme
        and every other in exhibits {
          decade_of(other.year) != decade or not outranks(other, exhibit)
        }
    }
  }
}

// The earlier exhibit comes first. Within a year, it's the one whose face value is listed first.
spec fn outranks(a: Exhibit, b: Exhibit) -> Bool {
  a.year < b.year or (a.year == b.year and Int(a.kind.face) < Int(b.kind.face))
}

fn believe(story: Story, decade: Decade, exhibits: [Exhibit]) -> Belief {
  claim is_grounded(result, decade, story, exhibits)

  theme = story.theme_in(decade)
  dated = exhibits.filter(exhibit => decade_of(exhibit.year) == decade)
  if dated.any(exhibit => explains(story, exhibit)) { return Belief { theme, basis: :evidence } }

  // The kind settles a tie, so that it never matters which exhibit went into the case first. Kinds
  // are listed in the order of their face values.
  earliest = dated.min_by(exhibit => (exhibit.year, Int(exhibit.kind)))
    else return Belief { theme, basis: :gap }
  Belief { theme: earliest.kind.face, basis: :exception }
}
