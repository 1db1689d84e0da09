import json { Json }

// What a decade of a life can be about. Both the truth and the visitors' stories are told in these.
// The player sees `want` as Poverty and `hurt` as Pain. Saved games and the fingerprints in
// lives/bequests.tests fix the names on the left, so they have to stay.
pub table Theme | label: Str {
  fame          | "Fame"
  love          | "Love"
  exile         | "Exile"
  want          | "Poverty"
  hurt          | "Pain"
  solitude      | "Solitude"
  teaching      | "Teaching"
  defiance      | "Defiance"
}

pub Theme is Json
