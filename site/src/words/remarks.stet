// What's overheard at the case.
import ../rules/kinds { Kind }
import ../rules/visitors { Exhibit, Reading }
import ../rules/years { decade_of }

// Visitors take an object to mean whatever they believe about its decade, if it possibly can.
pub fn remark(exhibit: Exhibit, reading: Reading) -> Text {
  believed = reading.beliefs[decade_of(exhibit.year)].theme
  (at_face_value, at_a_stretch) = remarks(exhibit.kind)
  if believed == exhibit.kind.face { return at_face_value }
  if believed == exhibit.kind.stretch { return at_a_stretch }
  "That must be in here by mistake."
}

table remarks(kind: Kind) -> (Text, Text) {
  :bouquet   => ("Thrown from the gallery, I expect.", "You only keep them if it's love.")
  :poster    => ("Top of the bill!", "That'll be the one they banned.")
  :tiara     => ("They treated her like a queen.", "Smuggled out in a hem, no doubt.")
  :medal     => ("They don't give those to just anyone.", "For long service to the young.")
  :letters   => ("Tied with ribbon. Say no more.", "Her only news from home.")
  :ring      => ("So there was somebody.", "In and out of the pawnshop, that.")
  :locket    => ("Worn next to her heart.", "The only face she ever saw.")
  :perfume   => ("Nobody buys that for herself.", "They named a scent after her.")
  :suitcase  => ("Her whole life, in one bag.", "Always on tour, of course.")
  :passport  => ("Think of all those borders.", "Forged, I shouldn't wonder.")
  :ticket    => ("One way, poor thing.", "An elopement!")
  :map       => ("That's the way she escaped.", "Looking for somewhere to hide.")
  :purse     => ("Not a penny in it.", "They took it all at the frontier.")
  :thread    => ("Make do and mend.", "Sewing her pupils' costumes.")
  :tin       => ("Imagine living on those.", "Dinner for one.")
  :candle    => ("They'd cut off the electricity.", "Someone sat up by her sickbed.")
  :slippers  => ("Is that blood?", "Worn out with encores.")
  :pills     => ("She must have been in agony.", "For her nerves. She never went out.")
  :crutch    => ("And her a dancer. How cruel.", "The police did that to her.")
  :xray      => ("Ooh, I can't look.", "For anatomy lessons, surely.")
  :door_key  => ("She locked the world out.", "To a house she never saw again.")
  :teacup    => ("Just the one, you'll notice.", "She'd sold the rest of the set.")
  :glasses   => ("She wanted to be let alone.", "Her eyes went too, then.")
  :birdcage  => ("Her only friend.", "Lovebirds. A present, obviously.")
  :metronome => ("And again, girls, from the top.", "A timer for a bomb, I heard.")
  :cane      => ("I bet they were terrified of her.", "She couldn't walk without it.")
  :register  => ("All those little names.", "A list of her debts.")
  :bell      => ("Time for class!", "To ring for the nurse.")
  :scissors  => ("She cut off her hair in protest.", "She took in piecework.")
  :mask      => ("Mocking somebody important.", "They met at a masked ball.")
  :newspaper => ("In trouble again.", "She kept all her notices.")
  :flag      => ("Up the revolution!", "All that was left of her country.")
}

test "a suitcase means whatever the story needs it to" {
  suitcase = Exhibit { kind: :suitcase, year: 1935 }
  fled = visitors.infer([suitcase, Exhibit { kind: :passport, year: 1941 }])
  toured = visitors.infer([suitcase, Exhibit { kind: :medal, year: 1951 }])
  fell = visitors.infer([
    suitcase,
    Exhibit { kind: :medal, year: 1915 },
    Exhibit { kind: :crutch, year: 1931 },
  ])
  expect remark(suitcase, fled) == "Her whole life, in one bag."
  expect remark(suitcase, toured) == "Always on tour, of course."
  expect remark(suitcase, fell) == "That must be in here by mistake."
}
