import ../lives/generator { generate }
import ./arranging { just, prodigy }

test "signatures come as the doors open, at the first two openings only" {
  lived = generate(1)
  var progress = Curation(), totals = List<Int>()
  for id in prodigy { expect progress.put_in(id) }
  for _ in 0..3 {
    totals.push(earned(lived, progress))
    progress.open()
    totals.push(earned(lived, progress))
    progress.close()
  }

  expect totals == [0, 1, 1, 3, 3, 3]
}

test "even a just case is signed for only by those who have come, and never at the third opening" {
  (opening, signers) = each((0, 0), (1, 3), (2, 5), (3, 0))
  guest = each(0..5)
  expect signs(generate(1), guest, opening, just) == (guest < signers)
}
