// Filling the case, starting another dancer, old saves, and what holds on every screen.
import test_tabs { css, open_tab }
import ./playing {
  exhibit, fill_case, note, open_box, open_game, pick, prodigy, prodigy_ids, resume, start_bequest,
}

with test_tabs

test "the first exhibition goes as README.md shows it" {
  set_time_limit(120s)
  tab = open_game()
  expect tab.is_visible("Nives Morpurgo, dancer, 1903–1990") and open_box(tab) == "1910s"
  fill_case(tab, prodigy)
  expect tab.is_visible("Visitors see The Prodigy") and tab.is_visible("It explains 5 of 6 objects")
  tab.click("Open the doors")
  expect tab.texts(css(".guest:has(.objection) h3 b")) == ["Emil", "Colette"]
  expect tab.texts(css(".objection"))
    == ["1940–1948: Teaching, not Pain", "1970–1979: Love, not Solitude"]
  expect tab.texts(css(".guest:has(.signature) h3 b")) == ["Harriet"]
  expect tab.texts(css(".gift b")) == ["Metronome, 1948", "Scissors, 1958", "Ring, 1978"]
  tab.click("Back to the storeroom")
  expect tab.is_visible("Exhibition 2 of 3") and tab.is_visible("Signatures to spend: 1")
  tab.click(css(".carton", text: "1910s"))
  tab.click("What were these years about?")
  expect tab.texts(css(".answer")) == ["The 1910s were about defiance."]
}

test "the eight boxes hold sixty objects, each in its own decade" {
  tab = open_tab("/")
  expect tab.is_visible("Nives Morpurgo, dancer, 1903–1990")
  var names = Set<Text>()
  for decade in 191..=198 {
    tab.click(css(".carton", text: "{decade}0s"))
    for name in tab.texts(css(".object b")) {
      expect name.contains(", {decade}")
      names.add(name)
    }
  }

  expect names.size == 60
  expect tab.is_visible("aged 77 to 86")
}

test "the placard and the boxes tell the story of what's in the case" {
  set_time_limit(120s)
  tab = open_tab("/")
  expect tab.is_visible("Sixty objects, and room for six")
  fill_case(tab, prodigy)
  expect tab.texts(css(".placard h2")) == ["Visitors see The Prodigy"]
  expect tab.texts(css(".fit")) == ["It explains 5 of 6 objects"]
  expect tab.texts(css(".belief")) == [
    "They see Fame",
    "They see Fame",
    "They see Pain",
    "They see Pain",
    "They see Defiance",
    "They see Poverty",
    "They guess Solitude",
    "They guess Solitude",
  ]
  expect tab.texts(css(".tale .exception")) == ["In the fifties the police kept a file on her."]
  expect tab.texts(css(".tale .gap"))
    == ["At seventy she spoke to no one.", "She died quite alone."]
}

test "a seventh object is refused until there's room" {
  set_time_limit(120s)
  tab = open_tab("/")
  fill_case(tab, prodigy)
  pick(tab, "Map, 1983")
  expect tab.is_visible("Only six fit in the case. Take something out first.")
  expect tab.texts(css(".case li")) == ["1919", "1922", "1933", "1941", "1956", "1960"]
  tab.click("Take out X-ray, 1933")
  pick(tab, "Map, 1983")
  tab.reload()
  expect tab.texts(css(".case li")) == ["1919", "1922", "1941", "1956", "1960", "1983"]
}

test "picking an object again puts it back in its box" {
  tab = open_tab("/")
  pick(tab, "Medal, 1919")
  expect tab.texts(css(".object[aria-pressed=true] b")) == ["Medal, 1919"]
  pick(tab, "Medal, 1919")
  expect tab.count(css(".case .vacant")) == 6
  expect tab.is_visible("Sixty objects, and room for six")
}

test "another dancer starts from nothing, but only once a good number is confirmed" {
  set_time_limit(120s)
  tab = open_tab("/")
  note(tab, "1910s", "Fame")
  exhibit(tab, prodigy)
  tab.click("Another dancer")
  for mistake in ["", "0", "Giselle", "100000"] {
    tab.type("Bequest number", mistake)
    expect tab.is_disabled("Unpack her boxes")
  }

  tab.click("Cancel")
  expect tab.is_visible("Exhibition 2 of 3")
  start_bequest(tab, "2")
  expect tab.is_visible("Exhibition 1 of 3")
  expect tab.is_visible("Nine curtain calls. Nobody noticed the blister but me.")
  expect tab.count(css(".vacant")) == 6
  expect tab.texts(css(".note")) == List.filled(8, "no note")
}

// The other recorded lives are generated natively, and this one by the browser.
test "a game that was saved by the first version has the same dancer, case, notes and guests" {
  set_time_limit(120s)
  tab = open_tab("/")
  tab.store(
    :local,
    "game",
    `{"bequest":99999,"guesses":["fame",null,null,null,null,null,null,null],"curation":`
      + `{"shown":[0,1,2,3,4,60],"exhibitions":[[0,1,2,3,4,5]],"phase":"arranging"}}`,
  )
  tab.reload()
  expect tab.is_visible("Raisa Belskaya, dancer, 1902–1990") and tab.is_visible("Exhibition 2 of 3")
  expect tab.texts(css(".case li")) == ["1915", "1973", "1987", "1952", "1925", "1987"]
  expect tab.is_visible("Take out Teacup, 1987")
  expect tab.texts(css(".note"))[0] == "✗ Fame?"
  tab.click("Open the doors")
  expect tab.texts(css(".guest h3")) == [
    "Pim, her little brother knew her 1911–1919",
    "Mr Adeyemi, her grocer knew her 1961–1969",
    "Wren, the child downstairs knew her 1981–1989",
    "Emil, her first pupil knew her 1941–1949",
    "Colette, Augustine's niece knew her 1971–1978",
  ]
}

test "on a phone, nothing spills sideways, and the case stays in view while picking" {
  set_time_limit(120s)
  tab = open_tab("/")
  tab.resize(360, 740)
  fill_case(tab, prodigy)
  expect not tab.overflows_horizontally(css("html"))
  expect tab.bounding_box(css("#gallery")).y >= 0.0
  tab.click("Open the doors")
  expect not tab.overflows_horizontally(css("html"))
}

test "clicking at random never breaks the page" {
  set_time_limit(120s)
  tab = open_game()
  fill_case(tab, prodigy)
  tab.run_random_steps(40)
}

test "an object's card says how visitors can read it, and its tag says what it was" {
  tab = open_tab("/")
  expect tab.texts(css(".object b"))[0] == "Scissors, 1910"
  expect tab.texts(css(".facts > span"))[..2] == ["Suggests Defiance", "or at a stretch Poverty"]
  expect tab.texts(css(".tag"))[0]
    == "The nuns said dancing or my plaits. I handed them the plaits."
}

test "pressing Enter twice on Another dancer only asks" {
  set_time_limit(120s)
  tab = open_tab("/")
  resume(tab, prodigy_ids, 2, "arranging")
  tab.press_in("Another dancer", "enter")
  tab.press("enter")
  expect tab.texts(css(".round")) == ["Exhibition 3 of 3"]

  // The keyboard can still go through with it.
  tab.press("tab")
  expect tab.is_focused("Bequest number")
  tab.press("enter")
  expect tab.texts(css(".round")) == ["Exhibition 1 of 3"]
}

test "no button, pressed twice, loses the dancer, the case or an exhibition" {
  set_time_limit(120s)
  (held, phase) = each((1, "arranging"), (2, "opening"), (3, "finished"))
  key = each("enter", "space")
  tab = open_game()
  resume(tab, prodigy_ids, held, phase)

  // This leaves out the boxes, objects and chapters, which have tests of their own.
  labels = tab.texts(css("button:enabled:not(.plain, [role=tab])"))
  expect labels.size >= 3
  for label in labels {
    resume(tab, prodigy_ids, held, phase)
    tab.press_in(label, key)
    tab.press(key)
    tab.reload()
    expect tab.texts(css(".masthead p")) == ["Nives Morpurgo, dancer, 1903–1990"]
    expect tab.count(css(".case li button")) == 6
    number = if phase == "finished" or label == "Back to the storeroom" { 3 } else { 2 }
    expect tab.texts(css(".round")) == ["Exhibition {number} of 3"]
  }
}

test "each change of screen leaves the focus on something that's in view" {
  set_time_limit(120s)
  tab = open_game()
  tab.resize(each(360, 1280), 740)
  resume(tab, prodigy_ids, 1, "arranging")
  for label in [
    "Open the doors", "Back to the storeroom", "How visitors think", "Close", "Open the doors",
    "See who she was", "Take on another bequest", "Cancel", "Take on another bequest",
    "Unpack her boxes", "Another dancer", "Unpack her boxes",
  ] {
    tab.press_in(label, "enter")
    expect tab.count(css(":focus")) == 1
    expect 0.0 <= tab.bounding_box(css(":focus")).y < 740.0
  }
}
