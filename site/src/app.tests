import test_tabs { css, open_tab }
import ./playing { fill_case, pick, prodigy }

with test_tabs

test "the eight boxes hold sixty objects, each in its own decade" {
  tab = open_tab("/")
  expect tab.is_visible("Nives Morpurgo, dancer, 1903–1990")
  var names = Set<Text>()
  for decade in 191..=198 {
    tab.click(css(".carton", text: "{decade}0s"))
    for name in tab.texts(css(".object b")) {
      expect name.contains(", {decade}")
      names.add(name)
    }
  }

  expect names.size == 60
  expect tab.is_visible("aged 77 to 86")
}

test "the placard and the boxes tell the story of what's in the case" {
  tab = open_tab("/")
  expect tab.is_visible("Sixty objects, and room for six")
  fill_case(tab, prodigy)
  expect tab.texts(css(".placard h2")) == ["Visitors see The Prodigy"]
  expect tab.texts(css(".fit")) == ["It explains 5 of 6 objects"]
  expect tab.texts(css(".belief")) == [
    "They see Fame",
    "They see Fame",
    "They see Pain",
    "They see Pain",
    "They see Defiance",
    "They see Poverty",
    "They guess Solitude",
    "They guess Solitude",
  ]
  expect tab.texts(css(".tale .exception")) == ["In the fifties the police kept a file on her."]
  expect tab.texts(css(".tale .gap"))
    == ["At seventy she spoke to no one.", "She died quite alone."]
}

test "a seventh object is refused until there's room" {
  tab = open_tab("/")
  fill_case(tab, prodigy)
  pick(tab, "Map, 1983")
  expect tab.is_visible("Only six fit in the case. Take something out first.")
  expect tab.texts(css(".case li")) == ["1919", "1922", "1933", "1941", "1956", "1960"]
  tab.click("Take out X-ray, 1933")
  pick(tab, "Map, 1983")
  tab.reload()
  expect tab.texts(css(".case li")) == ["1919", "1922", "1941", "1956", "1960", "1983"]
}

test "picking an object again puts it back in its box" {
  tab = open_tab("/")
  pick(tab, "Medal, 1919")
  expect tab.texts(css(".object[aria-pressed=true] b")) == ["Medal, 1919"]
  pick(tab, "Medal, 1919")
  expect tab.count(css(".case .vacant")) == 6
  expect tab.is_visible("Sixty objects, and room for six")
}
