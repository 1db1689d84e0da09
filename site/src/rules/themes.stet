// What a decade of a life can be about. Both the truth and the visitors' stories are told in these.
pub table Theme | label: Str {
  fame          | "Famous"
  love          | "Loved"
  exile         | "Uprooted"
  want          | "Poor"
  hurt          | "Hurt"
  solitude      | "Alone"
  teaching      | "Teaching"
  defiance      | "Defiant"
}
