// What the ending says of hints, and of what might have been.
import test_tabs { BrowserTab, css, open_tab, wait }
import ./playing { fill_case, just, open_game, prodigy_ids, resume, scented_ids }
import ./pointing { is_on_screen }

with test_tabs

const picture_name = "What might have been: a pile whose shadow on the wall is The Prodigy"

test "a just case has nothing that might have been, and only a hint that was paid for counts" {
  set_time_limit(120s)
  tab = open_game()
  resume(tab, scented_ids, 1, "arranging")
  for step in ["Which story?", "Open the doors", "Back to the storeroom"] { tab.click(step) }
  fill_case(tab, just)
  for step in ["Which story?", "Open the doors"] { tab.click(step) }
  expect tab.count(css(".approval")) == 5 and tab.count(css(".objection, .signature")) == 0
  tab.click("See who she was")
  expect tab.is_visible("You did her justice.") and tab.is_visible("Hints used: 1")
  expect not tab.is_visible("What might have been")
}

test "a lower score is followed by the nearest just case, with what the player had marked" {
  set_time_limit(120s)
  tab = open_game()
  resume(tab, prodigy_ids, 3, "opening")
  expect not tab.is_visible("What might have been")
  tab.click("See who she was")
  expect tab.is_visible("Hints used: 0") and tab.is_visible("What might have been")
  expect tab.texts(css(".chapters + .might-have-been li b")) == [
    "Mask, 1919", "Tiara, 1927", "Metronome, 1948", "Red flag, 1956", "Empty purse, 1960",
    "Scent bottle, 1972",
  ]
  expect tab.texts(css(".might-have-been li:has(.had) b"))
    == ["Red flag, 1956", "Empty purse, 1960"]
  expect tab.texts(css(".had")) == ["You had this", "You had this"]
  expect tab.count(css(".might-have-been li canvas")) == 6
  expect tab.texts(css(".might-have-been li p"))[0]
    == "Worn to the carnival I was forbidden. You held the ladder, Clothilde."

  // Seven is under eight too.
  resume(tab, [53, 64, 60, 17, 34, 46], 3, "finished")
  expect tab.count(css(".had")) == 5
}

// The middle of each object in the pile, the Prodigy's head, and her music box.
const landmarks: List<(F64, F64)> = [
  (188, 399), (126, 399), (250, 399), (156, 338), (222, 338), (188, 279), (520, 119), (462, 412),
]

// With motion reduced, the same pile is painted the same each time.
fn colors(tab: BrowserTab) -> List<(Int, Int, Int)> {
  wait(2s)
  scale = tab.bounding_box(css("#gallery")).width / 720.0
  landmarks.map(((x, y)) => {
    color = tab.color_at(css("#gallery"), x * scale, y * scale)
    (color.r, color.g, color.b)
  })
}

test "its shadow is shown with its own pile until a decade is chosen, and the third case stays" {
  set_time_limit(120s)
  tab = open_game()
  resume(tab, prodigy_ids, 3, "finished")
  tab.resize(390, 800)
  tab.set_reduced_motion(true)
  saved = tab.stored(:local, "game")
  own = colors(tab)
  tab.click("Show its shadow")
  shown = colors(tab)
  expect tab.name_of(css("#gallery")) == picture_name
  expect is_on_screen(tab.bounding_box(css("#gallery")), 390, 800)
  expect tab.texts(css(".attempts b")).last() == "5 of 8" and tab.count(css(".missed")) == 3
  expect tab.texts(css(".case li")) == ["1919", "1922", "1933", "1941", "1956", "1960"]
  expect tab.texts(css(".ending [aria-pressed=true]")) == ["Show its shadow"]
  expect shown[6].0 < 130 and shown[7].0 < 130

  tab.click(css(".when b", text: "Teaching"))
  expect tab.name_of(css("#gallery")) == "Her shadow as she really was in the 1940s: Teaching"
  expect colors(tab)[..6] == own[..6] and own[..6] != shown[..6]
  expect tab.stored(:local, "game") == saved
  tab.reload()
  expect tab.texts(css(".score"))
    == ["The last case stays for good. It gets 5 of her 8 decades right."]

  // It was the pile that those six would have made.
  resume(tab, [63, 64, 60, 17, 36, 46], 3, "finished")
  expect colors(tab)[..6] == shown[..6]
}

test "on any screen, the keyboard brings the whole picture into view, and the tour stops" {
  set_time_limit(120s)
  (width, height) = each((390, 800), (320, 481), (844, 390), (1280, 720), (1600, 400))
  tab = open_game()
  resume(tab, prodigy_ids, 3, "finished")
  tab.resize(width, height)
  tab.focus("Take on another bequest")
  tab.press("shift+tab")
  expect not tab.bounding_box(css(":focus")).overlaps(tab.bounding_box(css("#gallery")))
  tab.press("enter")
  wait(7s)
  expect tab.name_of(css("#gallery")) == picture_name
  expect is_on_screen(tab.bounding_box(css("#gallery")), width, height)
  expect not tab.overflows_horizontally(css("html"))
}

test "another tab's next ending starts with her as she really was" {
  set_time_limit(120s)
  tab = open_game()
  resume(tab, prodigy_ids, 3, "finished")
  tab.click("Show its shadow")
  expect tab.name_of(css("#gallery")) == picture_name
  resume(open_tab("/"), scented_ids, 3, "finished")
  expect tab.name_of(css("#gallery")).starts_with("Her shadow as she really was")
}
