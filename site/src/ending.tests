// The verdict, the life that she really had, and where they are in the window.
import test_tabs { BrowserTab, css, open_tab, wait }
import ./playing { exhibit, just, open_game, prodigy, prodigy_ids, resume, teacher }
import ./pointing { is_on_screen, press_in_window }

with test_tabs

// Shows the same case at the two exhibitions that are left.
fn change_nothing(tab: BrowserTab) {
  for way_out in ["Back to the storeroom", "See who she was"] {
    tab.click("Open the doors")
    tab.click(way_out)
  }
}

test "three exhibitions and two gifts do her justice" {
  set_time_limit(120s)
  tab = open_tab("/")
  exhibit(tab, prodigy)
  exhibit(tab, teacher)
  exhibit(tab, just)
  tab.reload()
  expect tab.texts(css("#verdict")) == ["You did her justice."]
  expect tab.texts(css(".attempts li"))
    == ["1. The Prodigy 5 of 8", "2. The Teacher 4 of 8", "3. The Prodigy 8 of 8"]
  expect tab.count(css(".missed")) == 0
  expect not tab.is_visible("Open the doors")
}

test "the ending says what visitors got wrong, and what really happened" {
  set_time_limit(120s)
  tab = open_tab("/")
  exhibit(tab, prodigy)
  change_nothing(tab)
  expect tab.texts(css("#verdict")) == ["Her friends would know her."]
  expect tab.texts(css(".score"))
    == ["The last case stays for good. It gets 5 of her 8 decades right."]
  expect tab.texts(css(".chapter:has(.missed) .when"))
    == ["1910s Defiance", "1940s Teaching", "1970s Love"]
  expect tab.texts(css(".missed"))
    == ["✗ Taken for fame", "✗ Taken for pain", "✗ Taken for solitude"]
  expect tab.texts(css(".events"))[7].starts_with("She had the telephone taken out.")
}

// A case for each score, from 0 up. Each comment has the decades that it gets right.
const verdicts: List<(List<Int>, Text)> = [
  ([48, 30, 35, 11, 5, 18], "A fine portrait of somebody else."),
  ([28, 55, 31, 5, 13, 0], "A fine portrait of somebody else."),  // 80s
  ([9, 33, 51, 46, 13, 8], "A fine portrait of somebody else."),  // 70s and 80s
  ([48, 23, 30, 9, 1, 41], "A distant relation."),                // 20s, 30s and 80s
  ([53, 40, 42, 31, 49, 0], "A distant relation."),               // 20s, 30s, 60s and 80s
  ([59, 35, 22, 17, 34, 5], "Her friends would know her."),       // All but the 10s, 40s and 70s
  ([48, 35, 47, 22, 36, 46], "Her friends would know her."),      // All but the 10s and 40s
  ([53, 64, 60, 17, 34, 46], "Very nearly her."),                 // All but the 10s
  ([20, 64, 60, 17, 34, 46], "You did her justice."),
]

test "every score from nothing to eight is reported as it is, with its verdict" {
  set_time_limit(120s)
  tab = open_tab("/")
  for score, (ids, verdict) in verdicts {
    resume(tab, ids, 3, "finished")
    expect tab.texts(css("#verdict")) == [verdict]
    expect tab.texts(css(".score"))
      == ["The last case stays for good. It gets {score} of her 8 decades right."]
    expect tab.texts(css(".attempts b")) == List.filled(3, "{score} of 8")
    expect tab.count(css(".missed")) == 8 - score
  }
}

test "her shadow dances through her real life until a decade is chosen" {
  set_time_limit(120s)
  tab = open_game()
  exhibit(tab, prodigy)
  change_nothing(tab)
  wait(4s)
  expect tab.attribute(css("#gallery"), "aria-label")
    == "Her shadow as she really was in the 1920s: Fame"
  tab.click(css(".when b", text: "Poverty"))
  wait(4s)
  expect tab.attribute(css("#gallery"), "aria-label")
    == "Her shadow as she really was in the 1960s: Poverty"
}

test "with motion reduced, the ending stays on the decade whose box was open" {
  set_time_limit(120s)
  (is_reduced, decade) = each((true, "1950s"), (false, "1910s"))
  tab = open_game()
  tab.set_reduced_motion(is_reduced)
  resume(tab, prodigy_ids, 2, "arranging")
  for step in [css(".carton", text: "1950s"), "Open the doors", "See who she was"] {
    tab.click(step)
  }

  first = "Her shadow as she really was in the {decade}: Defiance"
  expect tab.name_of(css("#gallery")) == first
  wait(10s)
  expect (tab.name_of(css("#gallery")) == first) == is_reduced
}

test "on a phone, the next game starts at the top, where the new dancer is named" {
  set_time_limit(120s)
  tab = open_tab("/")
  tab.resize(360, 740)
  resume(tab, prodigy_ids, 3, "finished")
  tab.click("Take on another bequest")
  tab.press_in("Bequest number", "enter")
  expect tab.is_visible("Exhibition 1 of 3")
  expect tab.bounding_box(css(".masthead p")).y >= 0.0
}

fn row_of(decade: Int) -> Text { css(".chapters li:nth-child({decade + 1}) button") }

// The caption is painted inside the picture.
fn shows_both(tab: BrowserTab, decade: Int, width: Int, height: Int) -> Bool {
  (picture, row) = (tab.bounding_box(css("#gallery")), tab.bounding_box(row_of(decade)))
  is_on_screen(picture, width, height)
    and is_on_screen(row, width, height)
    and not picture.overlaps(row)
}

const captions: List<Text> = [
  "1910s: Defiance", "1920s: Fame", "1930s: Pain", "1940s: Teaching", "1950s: Defiance",
  "1960s: Poverty", "1970s: Love", "1980s: Solitude",
]

test "on a phone and a laptop, each decade is on screen together with her shadow" {
  set_time_limit(120s)
  (width, height) = each((390, 800), (1280, 720))
  tab = open_game()
  tab.resize(width, height)
  resume(tab, prodigy_ids, 3, "opening")
  tab.click("See who she was")
  for decade, caption in captions {
    tab.click(row_of(decade))
    expect shows_both(tab, decade, width, height)
    expect tab.name_of(css("#gallery")) == "Her shadow as she really was in the {caption}"
  }

  expect tab.texts(row_of(3))[0].ends_with("Taken for pain")
}

fn open_ending(width: Int, height: Int) -> BrowserTab {
  tab = open_game()
  tab.resize(width, height)
  resume(tab, prodigy_ids, 3, "finished")
  tab
}

// Phones, tablets and laptops, including the shortest windows at the ends of each layout's widths.
const roomy_screens: List<(Int, Int)> = [
  (320, 481), (390, 800), (768, 1024), (900, 481), (901, 400), (1280, 720), (1600, 400),
  (1600, 740),
]

// This life's 1970s are as long as any decade in the first 1,500 bequests.
test "a decade that's chosen by its very edge, or by keyboard, is shown whole with her shadow" {
  set_time_limit(120s)
  (width, height) = each(roomy_screens)
  tab = open_ending(width, height)
  for decade in 0..8 {
    // Only the top of the row shows when it's clicked.
    tab.scroll_by(css("body"), 0, tab.bounding_box(row_of(decade)).y - F64(height - 12))
    row = tab.bounding_box(row_of(decade))
    press_in_window(tab, :click, row.x + 40.0, row.y + 6.0)
    expect shows_both(tab, decade, width, height)
    expect tab.name_of(css("#gallery")).ends_with(captions[decade])
  }

  // On the way back up, the page is scrolled away from the focused row before each is chosen.
  for decade in reverse 0..7 {
    tab.press("shift+tab")
    expect not tab.bounding_box(css(":focus")).overlaps(tab.bounding_box(css("#gallery")))
    tab.scroll_by(css("body"), 0, 2000)
    tab.press(if decade % 2 == 0 { "enter" } else { "space" })
    expect shows_both(tab, decade, width, height)
    expect tab.name_of(css("#gallery")).ends_with(captions[decade])
  }
}

test "the ending opens with its verdict in view, clear of the picture" {
  set_time_limit(120s)
  (width, height) = each(roomy_screens)
  tab = open_game()
  tab.resize(width, height)
  resume(tab, prodigy_ids, 3, "opening")
  tab.click("See who she was")
  verdict = tab.bounding_box(css("#verdict"))
  expect is_on_screen(verdict, width, height)
  expect not verdict.overlaps(tab.bounding_box(css("#gallery")))
}

test "on a screen that's too short for both, each decade is shown whole and uncovered" {
  set_time_limit(120s)
  (width, height) = each((320, 256), (390, 300), (844, 390), (1280, 200))
  tab = open_ending(width, height)
  for decade in [7, 6, 5, 4, 3, 2, 1, 0, 6] {
    tab.press_in(row_of(decade), "enter")
    row = tab.bounding_box(row_of(decade))
    expect is_on_screen(row, width, height) and not row.overlaps(tab.bounding_box(css("#gallery")))
  }
}

test "the tour goes through every decade, and never scrolls the page" {
  set_time_limit(120s)
  (width, height) = each((390, 800), (1280, 720))
  tab = open_ending(width, height)
  tab.scroll_by(css("body"), 0, each(-2000.0, 2000.0))
  rows = tab.bounding_box(css(".chapters"))
  var shown = Set<Text>()
  for _ in captions {
    wait(3s)
    shown.add(tab.name_of(css("#gallery")))
    expect tab.bounding_box(css(".chapters")) == rows
  }

  expect shown.size == 8
}
