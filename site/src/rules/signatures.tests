import ../lives/generator { generate }

// In the first bequest, Harriet and Minette have no objection to the first, and nobody has any to
// the second.
const prodigy: List<ObjectId> = [53, 48, 30, 35, 17, 36]
const just: List<ObjectId> = [20, 64, 60, 17, 34, 46]

test "signatures come as the doors open, at the first two openings only" {
  lived = generate(1)
  var progress = Curation(), totals = List<Int>()
  for id in prodigy { expect progress.put_in(id) }
  for _ in 0..3 {
    totals.push(earned(lived, progress))
    progress.open()
    totals.push(earned(lived, progress))
    progress.close()
  }

  expect totals == [0, 1, 1, 3, 3, 3]
}

test "even a just case is signed for only by those who have come, and never at the third opening" {
  (opening, signers) = each((0, 0), (1, 3), (2, 5), (3, 0))
  guest = each(0..5)
  expect signs(generate(1), guest, opening, just) == (guest < signers)
}
