import json { Json }

// What a decade of a life can be about. Both the truth and the visitors' stories are told in these.
pub table Theme | label: Str {
  fame          | "Fame"
  love          | "Love"
  exile         | "Exile"
  want          | "Poverty"
  hurt          | "Pain"
  solitude      | "Solitude"
  teaching      | "Teaching"
  defiance      | "Defiance"
}

pub Theme is Json
