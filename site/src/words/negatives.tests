// One negative can reverse a speech and leave its cues as they were. So each one that's meant is
// listed here, and has to be said exactly once. Read the whole speech before you change the list.
import ../lives/childhood
import ../lives/later
import ../lives/prime
import ../rules/kinds { Kind }
import ../rules/life { Acquaintance }
import ../rules/objections { Objection }
import ../rules/themes { Theme }
import ../rules/visitors { Belief, Exhibit, Reading }
import ../rules/years { Span, decades }
import ./gossip { sentence }
import ./remarks { remark }
import ./replies { approvals, protest }

const negatives: List<Text> = [
  "not", "no", "never", "nobody", "nothing", "none", "nowhere", "neither", "nor", "cannot",
  "hardly", "barely", "scarcely", "without",
]

const meant_negatives: List<Text> = [
  // Visitors' sentences
  "could not go home", "born with nothing", "couldn't pay", "without a penny", "barely stand",
  "nobody saw her", "went by without her", "spoke to no one", "never missed",

  // The crowd's remarks
  "hem, no doubt", "don't give those", "say no more", "nobody buys that", "shouldn't wonder",
  "not a penny", "never went out", "can't look", "never saw again", "couldn't walk without it",

  // Scoffs
  "nobody was driving", "never about money", "herself? hardly", "not then, she wasn't",

  // Recollections and approvals
  "couldn't open a paper without", "hadn't the price", "nothing except her pupils",
  "can't speak for", "don't know about",

  // Testimonies
  "no child was ever", "wasn't another child", "curtseying to nobody", "couldn't be in a room",
  "no country at all", "we didn't know", "having nothing else", "nothing on earth",
  "never once unpacked", "never sent the bill", "never seen such pain", "nobody went up",
  "never been given",
]

// Whether a speech has some other negative.
pub fn is_negated(speech: Str) -> Bool {
  var rest = speech.lower_ascii().replace("’", "'")
  for meant in meant_negatives { rest = rest.replace(meant, " ") }
  for mark in [".", ",", "?", "!", ":", ";", "-", "—", "(", ")"] { rest = rest.replace(mark, " ") }
  rest.split(' ').list().any(word => negatives.any(it => it == word) or word.ends_with("n't"))
}

expect is_negated("She was not a cherished child.") and not is_negated("She never missed a class.")

expect ["Not worn out.", "It isn't.", "It isn’t.", "Love? Certainly not!", "She was no horse."].all(
  speech => is_negated(speech)
)

expect not is_negated("Just the one, you'll notice.")

// With no testimony, a guest has only their scoff about 1920, and their recollection about 1930.
fn protest_about(year: years.Year, believed: Theme, truth: Theme) -> Text {
  guest = Acquaintance {
    name: "Minette",
    is_man: false,
    relation: "her dresser",
    knew: Span { from: 1920, to: 1930 },
    knew_best: 1,
    testimony: "",
  }

  protest(guest, Objection { years: Span { from: year, to: year }, believed, truth })
}

fn remark_about(kind: Kind, theme: Theme) -> Text {
  reading = Reading { story: :star, beliefs: List.filled(8, Belief { theme, basis: :evidence }) }
  remark(Exhibit { kind, year: 1950 }, reading)
}

// Every line that a visitor or a guest can say, once each.
fn all_speeches() -> List<Text> {
  var speeches = Set.of(approvals)
  for theme in Theme.all {
    other = if theme == :fame { Theme.love } else { Theme.fame }
    speeches.add(protest_about(1920, theme, other))
    speeches.add(protest_about(1930, other, theme))
    for decade in decades { speeches.add(sentence(theme, decade)) }
    for kind in Kind.all { speeches.add(remark_about(kind, theme)) }
  }

  for chapter in childhood.chapters + prime.chapters + later.chapters {
    speeches.add(chapter.witness.testimony)
  }

  speeches.keys()
}

test "nobody says a negative that isn't meant" {
  expect all_speeches().filter(speech => is_negated(speech)) == []
}

test "no negative that's meant has been dropped, or borrowed by another speech" {
  said = all_speeches().join("\n").lower_ascii()
  expect meant_negatives.filter(meant => said.split_text(meant).size != 2) == []
}

test "a stray \"not\" is caught wherever it's put, in any speech" {
  speeches = all_speeches()

  // Approvals, scoffs, recollections, sentences, remarks and testimonies
  expect speeches.size == 5 + 8 + 8 + 64 + 65 + 23
  for speech in speeches {
    words = speech.split_text(" ")
    for at in 0..=words.size {
      expect is_negated("{words[..at].join(" ")} not {words[at..].join(" ")}")
    }
  }
}
