import ../rules/years { decades }
import ./cues { themes_in }
import ./negatives { is_negated }

// The words that would place a sentence in each decade.
const date_words: List<List<Text>> = [
  ["child", "born", "cradle", "milk teeth", "little girl"],
  ["twenties"],
  ["thirties"],
  ["forties"],
  ["fifties"],
  ["sixties"],
  ["seventy", "seventies"],
  ["died", "buried", "The end", "went down"],
]

test "each sentence is about the theme and the decade that it's said of, and no other" {
  (theme, decade) = (each(Theme.all), each(decades))
  said = sentence(theme, decade)
  expect themes_in(said) == [theme] and not is_negated(said)
  expect decades.filter(it => date_words[it].any(word => said.contains(word))) == [decade]
}
