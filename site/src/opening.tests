// Opening nights: the guests, their gifts and signatures, and what's overheard.
import random
import test_tabs { css, open_tab, role }
import ./lives/generator { generate }
import ./playing { exhibit, fill_case, open_game, pick, prodigy, prodigy_ids, resume, teacher }
import ./words/remarks { remark }
import ./rules/life

with test_tabs

test "the doors stay shut until the case is full" {
  set_time_limit(120s)
  tab = open_tab("/")
  fill_case(tab, prodigy[..4])
  expect tab.is_disabled("Pick 2 more")
}

test "guests dispute only their own years, and their gifts can be shown next time" {
  set_time_limit(120s)
  tab = open_tab("/")
  fill_case(tab, prodigy)
  tab.click("Open the doors")
  expect tab.texts(css(".guest h3")) == [
    "Emil, her first pupil knew her 1940–1948",
    "Harriet, her lawyer knew her 1952–1958",
    "Colette, Augustine's niece knew her 1970–1979",
  ]

  // The 1910s are wrong too, but nobody who's here knew her then.
  expect tab.texts(css(".objection"))
    == ["1940–1948: Teaching, not Pain", "1970–1979: Love, not Solitude"]
  expect tab.texts(css(".guest q"))[0]
    .starts_with("An invalid? She was as strong as a horse. She was in that classroom")
  expect tab.count(css(".approval")) == 1
  expect tab.texts(css(".gift b")) == ["Metronome, 1948", "Scissors, 1958", "Ring, 1978"]

  tab.click("Back to the storeroom")
  tab.click("Take out Pill bottle, 1941")
  pick(tab, "Metronome, 1948")
  tab.click("Open the doors")
  expect tab.texts(css(".guest h3 b")) == ["Clothilde", "Minette", "Emil", "Harriet", "Colette"]
  expect tab.texts(css(".objection"))
    == ["1910–1919: Defiance, not Fame", "1970–1979: Love, not Solitude"]
  expect tab.texts(css(".gift b")) == ["Mask, 1919", "Tiara, 1927"]
}

test "a double click or a reload doesn't cost an exhibition, and the case is locked meanwhile" {
  set_time_limit(120s)
  tab = open_tab("/")
  fill_case(tab, prodigy)
  tab.double_click("Open the doors")
  tab.reload()
  expect tab.is_visible("Opening night") and tab.is_visible("Exhibition 1 of 3")
  expect tab.is_disabled("Take out Medal, 1919")
  tab.click("Back to the storeroom")
  expect tab.is_visible("Exhibition 2 of 3")
  expect tab.is_focused(css("[role=tab][aria-selected=true]"))
}

test "a guest who knew only the start of a decade disputes only those years" {
  set_time_limit(120s)
  tab = open_tab("/")
  exhibit(tab, prodigy)
  fill_case(tab, teacher)
  tab.click("Open the doors")
  expect tab.texts(css(".guest:first-child .objection")) == ["1920–1923: Fame, not Pain"]
  expect tab.has_text(css(".guest:first-child q"), "Pain, in 1923? I saw less of her by then")
}

test "all five come back to the last opening, object again, and bring nothing" {
  set_time_limit(120s)
  tab = open_tab("/")
  resume(tab, prodigy_ids, 3, "opening")
  expect tab.texts(css(".guest h3 b")) == ["Emil", "Harriet", "Colette", "Clothilde", "Minette"]
  expect tab.texts(css(".objection")) == [
    "1940–1948: Teaching, not Pain",
    "1970–1979: Love, not Solitude",
    "1910–1919: Defiance, not Fame",
  ]
  expect tab.count(css(".approval")) == 2 and tab.count(css(".gift")) == 0
}

const prodigy_remarks: List<Text> = [
  "Medal, 1919: They don't give those to just anyone.",
  "Stained shoes, 1922: Worn out with encores.",
  "X-ray, 1933: Ooh, I can't look.",
  "Pill bottle, 1941: She must have been in agony.",
  "Red flag, 1956: Up the revolution!",
  "Empty purse, 1960: Not a penny in it.",
]

test "all six remarks are written out after the guests, with or without motion" {
  set_time_limit(120s)
  tab = open_tab("/")
  tab.set_reduced_motion(each(false, true))
  resume(tab, prodigy_ids, 0, "arranging")
  tab.click("Open the doors")
  expect tab.texts(css(".overheard li")) == prodigy_remarks
  expect tab.texts(role(:heading)).last() == "Overheard"
  tab.click("Back to the storeroom")
  expect not tab.is_visible("Overheard") and tab.count(css(".overheard li")) == 0
}

test "remarks are listed oldest first, and say when an object doesn't fit" {
  set_time_limit(120s)
  tab = open_tab("/")
  fill_case(tab, [
    "Empty purse, 1960",
    "Pill bottle, 1941",
    "X-ray, 1933",
    "Stained shoes, 1922",
    "Medal, 1919",
    "Red flag, 1916",
  ])
  tab.click("Open the doors")
  expect tab.texts(css(".placard h2")) == ["Visitors see The Prodigy"]
  expect tab.texts(css(".overheard li"))
    == ["Red flag, 1916: That must be in here by mistake."]
      + prodigy_remarks.filter(it => not it.contains("1956"))
}

test "at every opening, each object has its remark, by year and then by its place in the case" {
  set_time_limit(120s)
  held = each(1..=3)
  tab = open_game()
  var rng = random.new(held), ties = 0
  for _ in 0..4 {
    bequest = 1 + rng.below(99_999)
    lived = generate(bequest)
    owned = List.filled_by([60, 63, 65][held - 1], id => id)
    ids = rng.sample(owned, 6)
    reading = lived.reading_of(ids.map(id => life.ObjectId(id)))
    var expected = List<Text>()
    for year in 1910..=1989 {
      dated = ids.filter(id => lived.year_of(id) == year)
      if dated.size > 1 { ties += 1 }
      for id in dated {
        expected.push("{lived.name_of(id)}: {remark(lived.exhibit(id), reading)}")
      }
    }

    resume(tab, ids, held, "opening", bequest: bequest)
    expect tab.texts(css(".overheard li")) == expected
  }

  expect ties > 0
}

test "nothing is overheard before the doors open, or at the ending" {
  set_time_limit(120s)
  (held, phase) = each((0, "arranging"), (3, "opening"), (3, "finished"))
  tab = open_tab("/")
  resume(tab, prodigy_ids, held, phase)
  expect tab.is_visible("Overheard") == (phase == "opening")
}

test "in bequest 76, Minette knew her until 1932" {
  set_time_limit(120s)
  tab = open_tab("/")
  resume(tab, [0, 1, 2, 3, 4, 5], 2, "opening", bequest: 76)
  expect tab.texts(css(".guest h3", showing: "Minette"))
    == ["Minette, her dresser knew her 1920–1932"]
}

test "a guest with no objection signs at the first two openings, and nobody does at the third" {
  set_time_limit(120s)
  tab = open_tab("/")
  signers: List<List<Text>> = [["Harriet"], ["Minette", "Harriet"], []]
  for before, names in signers {
    resume(tab, prodigy_ids, before, "arranging")
    tab.click("Open the doors")
    expect tab.texts(css(".guest:has(.signature) h3 b")) == names
    expect tab.texts(css(".signature")) == List.filled(names.size, "Signs the visitors' book")
  }
}
