// A saved game and a friend both have only a bequest's number, so it has to go on giving the life
// that it gave when these were recorded. That depends on the generator, the chapters, the names,
// Stet's random numbers, and the visitors' rules, which decide which drafts are thrown away.
import codec
import sha256
import ../rules/life { Life }
import ./childhood
import ./generator { generate }
import ./later
import ./prime

fn guests_of(lived: Life) -> List<Text> {
  lived.acquaintances.map(person => "{person.name} {person.knew.label()}")
}

// All that decides how a game goes, and the guests' years, which friends compare. Objects are in
// order, since a save refers to them by position.
fn facts_of(lived: Life) -> List<Text> {
  dancer = lived.dancer
  lived.truth.map(theme => "{theme.name}")
    + lived.events.map(event => "{event.year}")
    + lived.objects.map(
      it => "{it.kind.name} {it.kind.face.name} {it.kind.stretch.name} {it.event}"
    )
    + lived.acquaintances.map(it => "{it.name} {it.knew.from} {it.knew.to} {it.knew_best}")
    + ["{dancer.name} {dancer.home} {dancer.born} {dancer.died}"]
}

// All that's only read.
fn words_of(lived: Life) -> List<Text> {
  lived.events.map(event => event.account)
    + lived.objects.map(object => "{object.kind.noun} {object.tag}")
    + lived.acquaintances.map(person => "{person.is_man} {person.relation} {person.testimony}")
}

fn fingerprint(lines: [Text]) -> Text { codec.hex(sha256.sha256(lines.join("\n"))[..8]) }

test "the first bequest is still Nives Morpurgo's" {
  lived = generate(1)
  expect lived.dancer.name == "Nives Morpurgo"
  expect lived.truth == [:defiance, :fame, :hurt, :teaching, :defiance, :want, :love, :solitude]
  expect guests_of(lived) == [
    "Emil 1940–1948",
    "Harriet 1952–1958",
    "Colette 1970–1979",
    "Clothilde 1910–1923",
    "Minette 1920–1933",
  ]
}

test "the first 200 bequests, and 100 more up to the last, give the lives that they always have" {
  set_time_limit(120s)
  numbers = List.filled_by(200, i => i + 1) + List.filled_by(100, i => 1000 * i + 999)
  lives = numbers.map(number => generate(number))

  // Between them, they have every chapter's witness, and a witness of every decade.
  guests = lives.flat_map(lived => lived.acquaintances)
  expect Set.of(guests.map(person => person.name)).size
    == childhood.chapters.size + prime.chapters.size + later.chapters.size
  expect Set.of(guests.map(person => person.knew_best)).size == 8

  // If this changes, so do people's saved games. Give new material new numbers instead.
  expect fingerprint(lives.flat_map(facts_of)) == "3bf48dd288f3c9c9"

  // This one may be recorded again after a correction, if the player would conclude the same.
  expect fingerprint(lives.flat_map(words_of)) == "2343834c5d745614"
}
