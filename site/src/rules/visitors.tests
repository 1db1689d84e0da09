fn case(items: [(Kind, Year)]) -> List<Exhibit> {
  items.map(((kind, year)) => Exhibit { kind, year })
}

test "three objects make a whole life, and the story fills the gaps" {
  reading = infer(case([(:medal, 1915), (:poster, 1922), (:crutch, 1931)]))
  expect reading.story == :prodigy
  expect reading.beliefs.map(belief => belief.theme)
    == [:fame, :fame, :hurt, :hurt, :want, :want, :solitude, :solitude]
  expect reading.beliefs.map(belief => belief.basis)
    == [:evidence, :evidence, :evidence, :gap, :gap, :gap, :gap, :gap]
}

test "the same object tells another story at another date" {
  expect choose_story(case([(:suitcase, 1912), (:suitcase, 1975)])) == :exile
  expect choose_story(case([(:suitcase, 1912), (:suitcase, 1925)])) == :prodigy
}

test "a tie goes to the simpler story" {
  exhibits = case([(:suitcase, 1935)])
  expect count_explained(:exile, exhibits) == 1 and count_explained(:star, exhibits) == 1
  expect choose_story(exhibits) == :star
}

test "of the objects that a story can't explain, a decade's earliest is taken at face value" {
  reading =
    infer(case([(:medal, 1915), (:poster, 1922), (:crutch, 1931), (:ring, 1979), (:flag, 1971)]))
  expect reading.story == :prodigy
  expect reading.beliefs[6] == Belief { theme: :defiance, basis: :exception }
}

test "of two such objects from one year, the one whose theme is listed first is believed" {
  tied = case([(:scissors, 1910), (:cane, 1910)])
  rest = case([(:slippers, 1922), (:xray, 1933), (:pills, 1941), (:purse, 1960)])
  reading = infer(each(tied, tied.reversed()) + rest)
  expect reading.story == :prodigy
  expect reading.beliefs[0] == Belief { theme: :teaching, basis: :exception }
}

test "an awkward object is overlooked if another from its decade fits the story" {
  reading = infer(case([(:medal, 1915), (:bell, 1920), (:poster, 1922), (:crutch, 1931)]))
  expect reading.beliefs[1] == Belief { theme: :fame, basis: :evidence }
}

test "the order of the case makes no difference" (exhibits: List<Exhibit>) {
  expect infer(exhibits) == infer(exhibits.reversed())
  expect infer(exhibits) == infer(exhibits.sorted_by(exhibit => Int(exhibit.kind)))
}
