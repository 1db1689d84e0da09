import ../lives/generator { generate }
import ./visitors { Exhibit, infer }

// Visitors see the Prodigy: famous for two decades, then hurt, poor and alone for two each.
fn objections_of(from: Year, to: Year) -> List<Text> {
  lived = Life {
    ..generate(1),
    truth: [:want, :fame, :love, :exile, :want, :teaching, :solitude, :fame],
  }

  person = Acquaintance { ..lived.acquaintances[0], knew: Span { from, to } }
  reading = infer([Exhibit { kind: :medal, year: 1915 }])
  objections(lived, person, reading)
    .map(it => "{it.years.label()} {it.truth.name}, not {it.believed.name}")
}

test "someone who knew only the true part has no objection, however wrong the rest is" {
  expect objections_of(1920, 1929).is_empty()
}

test "an objection stops where the acquaintance did" {
  expect objections_of(1925, 1943) == ["1930–1939 love, not hurt", "1940–1943 exile, not hurt"]
}

test "one year is enough to object" {
  expect objections_of(1919, 1930) == ["1919 want, not fame", "1930 love, not hurt"]
}
