fn filled() -> Curation {
  var curation = Curation()
  for id in 0..6 { _ = curation.put_in(id) }
  curation
}

test "a seventh object doesn't fit until one comes out" {
  var curation = filled()
  expect not curation.put_in(6)
  curation.take_out(2)
  expect not curation.put_in(3)
  expect curation.put_in(6)
  expect curation.shown == [0, 1, 3, 4, 5, 6]
}

test "three keepsakes come with the first exhibition, and two with the second" {
  var curation = filled()
  expect curation.owns(59) and not curation.owns(60)
  curation.open()
  curation.close()
  expect curation.owns(62) and not curation.owns(63)
  curation.open()
  expect curation.owns(64)
}

test "taking out a keepsake costs no exhibition" {
  var curation = filled()
  curation.open()
  curation.close()
  curation.take_out(0)
  expect curation.put_in(60)
  curation.take_out(60)
  expect curation.shown == [1, 2, 3, 4, 5]
  expect curation.exhibitions == [[0, 1, 2, 3, 4, 5]] and curation.number() == 2
}

test "there are three exhibitions, however often the doors are tried" {
  var curation = filled()
  for _ in 0..5 {
    curation.open()
    curation.open()
    curation.close()
  }

  expect curation.exhibitions.size == 3 and curation.phase == :finished
}

test "a saved game that breaks the rules isn't read" {
  saved = json.encode(filled())
  expect json.try_decode<Curation>(saved) == filled()
  expect json.try_decode<Curation>(saved.replace("5]", each("5,6]", "4]", "60]"))) is none
}
