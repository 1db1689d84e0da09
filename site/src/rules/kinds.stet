import ./themes { Theme }

// What an object is, to someone who can't read its tag. `face` is what it looks like, and `stretch`
// is what it can be made to mean if a story needs it to. The fingerprints in lives/bequests.tests
// fix the names on the left.
pub table Kind | noun: Str        | face: Theme | stretch: Theme {
  bouquet      | "Dried roses"    | :fame       | :love
  poster       | "Playbill"       | :fame       | :defiance
  tiara        | "Tiara"          | :fame       | :exile
  medal        | "Medal"          | :fame       | :teaching
  letters      | "Letters"        | :love       | :exile
  ring         | "Ring"           | :love       | :want
  locket       | "Locket"         | :love       | :solitude
  perfume      | "Scent bottle"   | :love       | :fame
  suitcase     | "Suitcase"       | :exile      | :fame
  passport     | "Passport"       | :exile      | :defiance
  ticket       | "Boat ticket"    | :exile      | :love
  map          | "Map"            | :exile      | :solitude
  purse        | "Empty purse"    | :want       | :exile
  thread       | "Darning thread" | :want       | :teaching
  tin          | "Sardine tin"    | :want       | :solitude
  candle       | "Candle end"     | :want       | :hurt
  slippers     | "Stained shoes"  | :hurt       | :fame
  pills        | "Pill bottle"    | :hurt       | :solitude
  crutch       | "Crutch"         | :hurt       | :defiance
  xray         | "X-ray"          | :hurt       | :teaching
  door_key     | "Door key"       | :solitude   | :exile
  teacup       | "Teacup"         | :solitude   | :want
  glasses      | "Dark glasses"   | :solitude   | :hurt
  birdcage     | "Birdcage"       | :solitude   | :love
  metronome    | "Metronome"      | :teaching   | :defiance
  cane         | "Cane"           | :teaching   | :hurt
  register     | "Register"       | :teaching   | :want
  bell         | "Handbell"       | :teaching   | :hurt
  scissors     | "Scissors"       | :defiance   | :want
  mask         | "Mask"           | :defiance   | :love
  newspaper    | "Newspaper"      | :defiance   | :fame
  flag         | "Red flag"       | :defiance   | :exile
}

// Every object can be read in two ways.
claim every kind: Kind { kind.face != kind.stretch }
