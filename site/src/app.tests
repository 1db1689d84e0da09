import test_tabs { css, open_tab }

with test_tabs

test "the eight boxes hold sixty objects, each in its own decade" {
  tab = open_tab("/")
  expect tab.is_visible("Nives Morpurgo, dancer, 1903–1990")
  var names = Set<Text>()
  for decade in 191..=198 {
    tab.click(css(".carton", text: "{decade}0s"))
    for name in tab.texts(css(".object b")) {
      expect name.contains(", {decade}")
      names.add(name)
    }
  }

  expect names.size == 60
  expect tab.is_visible("aged 77 to 86")
}
