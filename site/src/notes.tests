// The player's notes, and the handbook that compares them with each story.
import test_tabs { css, open_tab }
import ./playing { fill_case, note, prodigy }

with test_tabs

test "a note is compared with the visitors, and gives nothing away about the truth" {
  set_time_limit(120s)
  tab = open_tab("/")
  fill_case(tab, prodigy)
  note(tab, "1910s", "Fame")
  note(tab, "1940s", "Teaching")
  note(tab, "1950s", "Exile")
  note(tab, "1950s", "not sure yet")
  tab.reload()
  expect tab.texts(css(".note"))[..5] == ["✓ Fame?", "no note", "no note", "✗ Teaching?", "no note"]
  expect tab.value(css("select")) == "fame"
}

test "guests settle the decades that they knew, and no others" {
  set_time_limit(120s)
  tab = open_tab("/")
  fill_case(tab, prodigy)
  note(tab, "1940s", "Exile")
  tab.click("Open the doors")
  tab.click("Back to the storeroom")
  expect tab.texts(css(".note"))
    == ["no note", "no note", "no note", "✗ Teaching", "✓ Defiance", "no note", "✗ Love", "no note"]
  expect tab.texts(css(".vouched")) == ["Emil was there. It was Teaching."]
  expect tab.texts(css(".giver")) == ["Gift of Emil"]
}

test "the handbook scores each story against the case and the notes" {
  set_time_limit(120s)
  tab = open_tab("/")
  fill_case(tab, prodigy)
  note(tab, "1920s", "Fame")
  note(tab, "1980s", "Solitude")
  tab.click("How visitors think")

  // The rows are star, teacher, prodigy, exile, recluse, muse, rebel and martyr.
  expect tab.texts(css(".explained")) == ["0", "2", "5", "2", "2", "0", "1", "0"]
  expect tab.texts(css(".agreed")) == ["0", "0", "2", "1", "1", "1", "0", "0"]
  expect tab.texts(css(".believed")) == ["The Prodigy"]
  expect tab.texts(css("tr:has(.believed) .beat"))
    == ["Fame", "Fame", "Pain", "Pain", "Poverty", "Poverty", "Solitude", "Solitude"]
  tab.press("escape")
  expect tab.count(css("dialog")) == 0
}

test "objects from the same year are ranked as the handbook says" {
  set_time_limit(120s)
  tab = open_tab("/")
  fill_case(tab, [
    "Scissors, 1910",
    "Cane, 1910",
    "Stained shoes, 1922",
    "X-ray, 1933",
    "Pill bottle, 1941",
    "Empty purse, 1960",
  ])
  expect tab.texts(css(".belief"))[0] == "They see Teaching"
  tab.click("How visitors think")
  expect tab.has_text(
    css(".handbook ol"),
    "Fame, Love, Exile, Poverty, Pain, Solitude, Teaching, Defiance.",
  )
}

test "the handbook lists the eight stories that visitors know, decade by decade" {
  set_time_limit(120s)
  tab = open_tab("/")
  tab.click("How visitors think")
  beats = tab.texts(css(".beat"))
  expect beats.chunks(8).map(row => row.join(" ")) == [
    "Poverty Poverty Fame Fame Fame Fame Love Love",
    "Pain Pain Teaching Teaching Teaching Teaching Teaching Fame",
    "Fame Fame Pain Pain Poverty Poverty Solitude Solitude",
    "Exile Poverty Exile Exile Exile Exile Exile Solitude",
    "Solitude Fame Solitude Solitude Solitude Solitude Solitude Pain",
    "Love Love Love Fame Love Love Love Solitude",
    "Defiance Defiance Defiance Exile Defiance Defiance Defiance Teaching",
    "Poverty Love Poverty Poverty Pain Pain Pain Poverty",
  ]
}
