// Earning signatures, and spending them on hints. windows.tests has where an answer is shown.
import test_tabs { BrowserTab, css, open_tab }
import ./playing {
  edited_save, exhibit, fill_case, just, not_saved, note, open_game, other_tab_saves, pick, prodigy,
  prodigy_ids, resume, saved_text, scented_ids, start_bequest,
}
import ./pointing { is_on_screen }

with test_tabs

const years = "What were these years about?"
const story = "Which story?"
const swap = "What should I change?"

fn has_left(tab: BrowserTab, signatures: Int) -> Bool {
  tab.texts(css("#signatures")) == ["Signatures to spend: {signatures}"]
}

fn askable(tab: BrowserTab) -> List<Text> { tab.texts(css(".questions button:enabled")) }

// This finds only the answers that a screen reader would announce.
fn answers(tab: BrowserTab) -> List<Text> { tab.texts(css("[aria-live=polite] .answer")) }

// Opens the doors on the case as it stands, and returns who signed.
fn collect_signatures(tab: BrowserTab) -> List<Text> {
  tab.click("Open the doors")
  signers = tab.texts(css(".guest:has(.signature) h3 b"))
  tab.click(css(".opening > button"))
  signers
}

test "a new game shows how signatures are earned, and each question's price and why it's closed" {
  tab = open_game()
  expect has_left(tab, 0) and askable(tab).is_empty() and answers(tab).is_empty()
  expect tab.has_text(css(".earning"), "each guest with no objection signs")
  expect tab.texts(css(".questions button")) == [years, story, swap]
  expect tab.texts(css(".terms")) == [
    "1 signature, for the 1910s. You need more signatures.",
    "2 signatures. Fill the case first.",
    "3 signatures. Fill the case first.",
  ]
}

test "one signature settles the 1910s in place of a guess, and a reload changes nothing" {
  set_time_limit(120s)
  tab = open_game()
  note(tab, "1910s", "Fame")
  fill_case(tab, prodigy)
  expect collect_signatures(tab) == ["Harriet"] and has_left(tab, 1)
  tab.click(css(".carton", text: "1940s"))
  expect askable(tab).is_empty()
  expect tab.texts(css(".reason")) == [
    "These years are already settled.",
    "You need more signatures.",
    "You need more signatures.",
  ]
  tab.click(css(".carton", text: "1910s"))
  expect askable(tab) == [years]
  tab.click(years)
  for _ in 0..2 {
    expect answers(tab) == ["The 1910s were about defiance."] and has_left(tab, 0)
    expect tab.texts(css(".note"))[..3] == ["✗ Defiance", "no note", "no note"]
    expect tab.texts(css(".vouched")) == ["You asked. It was Defiance."]
    expect tab.texts(css(".reason"))[0] == "These years are already settled."
    tab.reload()
  }
}

test "the first question is about the open box, and a guest who comes later is named for it" {
  set_time_limit(120s)
  tab = open_game()
  resume(tab, scented_ids, 1, "arranging")
  for box in ["1960s", "1920s"] {
    tab.click(css(".carton", text: box))
    tab.click(years)
  }

  expect answers(tab) == ["The 1920s were about fame.", "The 1960s were about poverty."]
  _ = collect_signatures(tab)
  expect tab.texts(css(".vouched")) == ["Minette was there. It was Fame."] and has_left(tab, 3)
}

const older_save = `{"bequest":1,"curation":{"shown":[53,48,30,35,17,36],"exhibitions":`
  + `[[53,48,30,35,17,36],[53,48,30,35,17,36]],"phase":"arranging"}}`

test "an older save has its signatures, and a tab that's behind can't spend them again" {
  set_time_limit(120s)
  tab = open_game()
  tab.store(:local, "game", older_save)
  tab.reload()
  expect has_left(tab, 3) and tab.count(css("[role=alert] p")) == 0
  tab.click(story)
  expect answers(tab) == ["Aim for The Prodigy. Swaps needed: 4."] and has_left(tab, 1)

  newest = saved_text(tab)
  behind = open_tab("/", browser: "frozen")
  other_tab_saves(behind, older_save, is_heard: true)
  other_tab_saves(behind, newest, is_heard: false)
  behind.click(each(swap, story))
  expect answers(behind) == ["Aim for The Prodigy. Swaps needed: 4."] and has_left(behind, 1)
  expect behind.stored(:local, "game") == newest
}

test "two tabs spend the same signatures, and both list the answers" {
  set_time_limit(120s)
  tab = open_game()
  resume(tab, scented_ids, 2, "arranging")
  other = open_game()
  tab.click(story)
  expect askable(other) == [swap]
  other.click(swap)
  expect has_left(tab, 0) and has_left(other, 0)
  expect answers(tab).size == 2 and answers(tab) == answers(other)
}

test "having no just case is free to hear, and a double click pays once to hear of a just one" {
  set_time_limit(120s)
  tab = open_game()
  resume(tab, scented_ids, 0, "arranging")
  expect collect_signatures(tab) == ["Harriet", "Colette"]
  tab.click(story)
  expect answers(tab) == ["Nothing that you have yet can do her justice."] and has_left(tab, 2)
  expect tab.texts(css(".reason")) == List.filled(2, "Closed until the next opening.")
  expect collect_signatures(tab) == ["Minette", "Harriet", "Colette"] and has_left(tab, 5)
  fill_case(tab, just)
  tab.double_click(story)
  expect answers(tab) == ["Change nothing.", "Nothing that you have yet can do her justice."]
  expect has_left(tab, 3) and askable(tab) == [swap]
  expect tab.texts(css(".reason"))[1] == "Already asked about these six."
}

test "a swap can lead to a just case with two objects from one decade" {
  set_time_limit(120s)
  tab = open_game()
  resume(tab, [], 0, "arranging", bequest: 67)
  fill_case(tab, [
    "Sardine tin, 1916", "Stained shoes, 1920", "Register, 1932", "Dried roses, 1956",
    "Pill bottle, 1964", "Boat ticket, 1985",
  ])
  expect collect_signatures(tab).size == 3
  tab.click(swap)
  expect answers(tab)
    == ["Take out Sardine tin, 1916, and put in Playbill, 1952. Swaps left after that: 1."]
  tab.click("Take out Sardine tin, 1916")
  pick(tab, "Playbill, 1952")
  tab.click("Take out Boat ticket, 1985")
  pick(tab, "Passport, 1981")
  _ = collect_signatures(tab)
  tab.click(swap)
  expect answers(tab)[0] == "Change nothing."
}

test "starting a bequest, even the same one, clears the signatures and the hints" {
  set_time_limit(120s)
  tab = open_game()
  resume(tab, scented_ids, 1, "arranging")
  tab.click(years)
  start_bequest(tab, "1")
  expect has_left(tab, 0) and answers(tab).is_empty()
  expect tab.texts(css(".note")) == List.filled(8, "no note")
  exhibit(tab, prodigy)
  expect has_left(tab, 1) and askable(tab) == [years]
}

fn marked(tab: BrowserTab) -> List<Text> { tab.texts(css("#answers li:has(.stale)")) }

test "a swap changes nothing, and is marked for as long as the six are different" {
  set_time_limit(120s)
  tab = open_game()
  resume(tab, prodigy_ids, 1, "arranging")
  expect collect_signatures(tab) == ["Minette", "Harriet"] and has_left(tab, 3)
  tab.click(swap)
  answer = "Take out Medal, 1919, and put in Mask, 1919. Swaps left after that: 3."
  expect answers(tab) == [answer] and marked(tab).is_empty() and has_left(tab, 0)
  expect tab.texts(css(".case li")) == ["1919", "1922", "1933", "1941", "1956", "1960"]
  tab.click("Take out Medal, 1919")
  expect marked(tab) == ["{answer} About an earlier case"]
  pick(tab, "Mask, 1919")
  expect marked(tab) == ["{answer} About an earlier case"]
  tab.click("Take out Mask, 1919")
  pick(tab, "Medal, 1919")
  expect tab.texts(css(".case li")) == ["1922", "1933", "1941", "1956", "1960", "1919"]
  expect answers(tab) == [answer] and marked(tab).is_empty()
  expect tab.texts(css(".reason"))[2] == "Already asked about these six."
}

test "after the next opening an answer is marked, and the same question can name a keepsake" {
  set_time_limit(120s)
  tab = open_game()
  resume(tab, [], 0, "arranging", bequest: 20)
  fill_case(tab, [
    "Passport, 1932", "Mask, 1941", "X-ray, 1961", "Suitcase, 1964", "Candle end, 1973",
    "Handbell, 1982",
  ])
  expect collect_signatures(tab).size == 3
  tab.click(swap)
  first = "Take out Suitcase, 1964, and put in Sardine tin, 1928. Swaps left after that: 0."
  expect answers(tab) == [first] and marked(tab).is_empty()
  expect collect_signatures(tab).size == 5 and marked(tab) == ["{first} About an earlier case"]
  tab.click(swap)
  expect answers(tab)
    == ["Take out Suitcase, 1964, and put in Boat ticket, 1919. Swaps left after that: 0.", first]
  expect marked(tab) == ["{first} About an earlier case"] and has_left(tab, 2)
}

test "a decade's theme is never marked, and having no just case is once there is one" {
  set_time_limit(120s)
  tab = open_game()
  resume(tab, scented_ids, 1, "arranging")
  for question in [story, years] { tab.click(question) }
  tab.click("Take out Medal, 1919")
  expect answers(tab).size == 2 and marked(tab).is_empty()
  pick(tab, "Cane, 1910")
  _ = collect_signatures(tab)
  expect marked(tab)
    == ["Nothing that you have yet can do her justice. Before the last keepsakes came"]
}

test "the keyboard gets from the tags to the questions, and each answer comes into view" {
  set_time_limit(120s)
  (width, height) = each((390, 800), (1280, 720))
  tab = open_game()
  tab.resize(width, height)
  resume(tab, scented_ids, 2, "arranging")
  tab.focus(css(".objects li:last-child button"))
  tab.press("tab")
  for count, key in ["enter", "space"] {
    expect tab.is_focused([story, swap][count])

    // The second press has to find nothing more to buy.
    for _ in 0..2 { tab.press(key) }
    expect answers(tab).size == count + 1 and tab.is_focused(css("#answers"))
    newest = tab.bounding_box(css("#answers li:first-child"))
    expect is_on_screen(newest, width, height)
      and not newest.overlaps(tab.bounding_box(css(".stage")))
    tab.press("shift+tab")
  }

  expect not tab.overflows_horizontally(css("html"))
  box = tab.bounding_box(css(".objects"))
  expect box.y + box.height <= tab.bounding_box(css(".hints")).y
}

test "the second half of a double click buys nothing, if the first was on something else" {
  set_time_limit(120s)
  tab = open_game()
  resume(tab, scented_ids, 2, "arranging")

  // The first click only brings this tab up to date, and leaves the question open.
  newer = edited_save(tab, `"shown":[53`, `"shown":[20`)
  other_tab_saves(tab, newer, is_heard: false)
  tab.double_click(story)
  expect tab.stored(:local, "game") == newer and has_left(tab, 5) and askable(tab) == [story, swap]
}

test "with storage full, a hint is given and charged once, and both are saved once there's room" {
  set_time_limit(120s)
  tab = open_game()
  resume(tab, scented_ids, 2, "arranging")
  tab.set_storage_full(true)
  tab.click(story)
  expect tab.is_visible(not_saved)
  expect answers(tab).size == 1 and has_left(tab, 3) and askable(tab) == [swap]
  tab.set_storage_full(false)
  tab.click("Take out Medal, 1919")
  tab.reload()
  expect answers(tab) == ["Aim for The Prodigy. Swaps needed: 3."] and has_left(tab, 3)
}
