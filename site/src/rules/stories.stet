import json { Json }
import ./themes { Theme }
import ./years { Decade, decade_count }

// The lives that visitors know before they come in, with a theme for each decade. Saved hints
// fix the names on the left.
pub table Story | title: Str    | arc: [Theme; 8] {
  star          | "The Star"    | [:want, :want, :fame, :fame, :fame, :fame, :love, :love]
  teacher       | "The Teacher" | [:hurt, :hurt, :teaching, :teaching, :teaching, :teaching, :teaching, :fame]
  prodigy       | "The Prodigy" | [:fame, :fame, :hurt, :hurt, :want, :want, :solitude, :solitude]
  exile         | "The Exile"   | [:exile, :want, :exile, :exile, :exile, :exile, :exile, :solitude]
  recluse       | "The Recluse" | [:solitude, :fame, :solitude, :solitude, :solitude, :solitude, :solitude, :hurt]
  muse          | "The Muse"    | [:love, :love, :love, :fame, :love, :love, :love, :solitude]
  rebel         | "The Rebel"   | [:defiance, :defiance, :defiance, :exile, :defiance, :defiance, :defiance, :teaching]
  martyr        | "The Martyr"  | [:want, :love, :want, :want, :hurt, :hurt, :hurt, :want]
}

pub Story is Json

pub fn Story.theme_in(self, decade: Decade) -> Theme { @arc[decade] }

// The fewer times that a story changes its theme, the simpler it is.
pub fn Story.turns(self) -> Int {
  claim result == range_list(0, 7).count(decade => @arc[decade] != @arc[decade + 1])

  var turns = 0
  for decade in 1..decade_count {
    if @arc[decade] != @arc[decade - 1] { turns += 1 }
  }

  turns
}

expect Story.all.map(story => story.turns()) == [2, 2, 3, 3, 3, 3, 3, 4]
