import test_tabs { BrowserTab, css, open_tab }
import ./playing { exhibit, fill_case, just, note, prodigy, prodigy_ids, resume, scented_ids }

with test_tabs

const years = "What were these years about?"
const story = "Which story?"
const swap = "What should I change?"

fn open_game() -> BrowserTab {
  tab = open_tab("/")
  tab.set_frame_rate(1)
  tab
}

fn has_left(tab: BrowserTab, signatures: Int) -> Bool {
  tab.texts(css("#signatures")) == ["Signatures to spend: {signatures}"]
}

fn askable(tab: BrowserTab) -> List<Text> { tab.texts(css(".questions button:enabled")) }

// This finds only the answers that a screen reader would announce.
fn answers(tab: BrowserTab) -> List<Text> { tab.texts(css("[aria-live=polite] .answer")) }

// Opens the doors on the case as it stands, and returns who signed.
fn collect_signatures(tab: BrowserTab) -> List<Text> {
  tab.click("Open the doors")
  signers = tab.texts(css(".guest:has(.signature) h3 b"))
  tab.click(css(".opening > button"))
  signers
}

test "a new game shows how signatures are earned, and each question's price and why it's closed" {
  tab = open_game()
  expect has_left(tab, 0) and askable(tab).is_empty() and answers(tab).is_empty()
  expect tab.has_text(css(".earning"), "each guest with no objection signs")
  expect tab.texts(css(".questions button")) == [years, story, swap]
  expect tab.texts(css(".terms")) == [
    "1 signature, for the 1910s. You need more signatures.",
    "2 signatures. Fill the case first.",
    "3 signatures. Fill the case first.",
  ]
}

test "one signature settles the 1910s in place of a guess, and a reload changes nothing" {
  set_time_limit(120s)
  tab = open_game()
  note(tab, "1910s", "Fame")
  fill_case(tab, prodigy)
  expect collect_signatures(tab) == ["Harriet"] and has_left(tab, 1)
  tab.click(css(".carton", text: "1940s"))
  expect askable(tab).is_empty()
  expect tab.texts(css(".reason")) == [
    "These years are already settled.",
    "You need more signatures.",
    "You need more signatures.",
  ]
  tab.click(css(".carton", text: "1910s"))
  expect askable(tab) == [years]
  tab.click(years)
  for _ in 0..2 {
    expect answers(tab) == ["The 1910s were about defiance."] and has_left(tab, 0)
    expect tab.texts(css(".note"))[..3] == ["✗ Defiance", "no note", "no note"]
    expect tab.texts(css(".vouched")) == ["You asked. It was Defiance."]
    expect tab.texts(css(".reason"))[0] == "These years are already settled."
    tab.reload()
  }
}

test "the first question is about the open box, and a guest who comes later is named for it" {
  set_time_limit(120s)
  tab = open_game()
  resume(tab, scented_ids, 1, "arranging")
  for box in ["1960s", "1920s"] {
    tab.click(css(".carton", text: box))
    tab.click(years)
  }

  expect answers(tab) == ["The 1920s were about fame.", "The 1960s were about poverty."]
  _ = collect_signatures(tab)
  expect tab.texts(css(".vouched")) == ["Minette was there. It was Fame."] and has_left(tab, 3)
}

const older_save = `{"bequest":1,"curation":{"shown":[53,48,30,35,17,36],"exhibitions":`
  + `[[53,48,30,35,17,36],[53,48,30,35,17,36]],"phase":"arranging"}}`

test "an older save has its signatures, and a tab that's behind can't spend them again" {
  set_time_limit(120s)
  tab = open_game()
  tab.store(:local, "game", older_save)
  tab.reload()
  expect has_left(tab, 3) and tab.count(css("[role=alert] p")) == 0
  tab.click(story)
  expect answers(tab) == ["Aim for The Prodigy. Swaps needed: 4."] and has_left(tab, 1)

  newest = tab.stored(:local, "game")
  behind = open_tab("/", browser: "frozen")
  behind.store(:local, "game", older_save)
  behind.store(:local, "game", newest, is_heard: false)
  behind.click(each(swap, story))
  expect answers(behind) == ["Aim for The Prodigy. Swaps needed: 4."] and has_left(behind, 1)
  expect behind.stored(:local, "game") == newest
}

test "two tabs spend the same signatures, and both list the answers" {
  set_time_limit(120s)
  tab = open_game()
  resume(tab, scented_ids, 2, "arranging")
  other = open_game()
  tab.click(story)
  expect askable(other) == [swap]
  other.click(swap)
  expect has_left(tab, 0) and has_left(other, 0)
  expect answers(tab).size == 2 and answers(tab) == answers(other)
}

test "having no just case is free to hear, and a double click pays once to hear of a just one" {
  set_time_limit(120s)
  tab = open_game()
  resume(tab, scented_ids, 0, "arranging")
  expect collect_signatures(tab) == ["Harriet", "Colette"]
  tab.click(story)
  expect answers(tab) == ["Nothing that you have yet can do her justice."] and has_left(tab, 2)
  expect tab.texts(css(".reason")) == List.filled(2, "Closed until the next opening.")
  expect collect_signatures(tab) == ["Minette", "Harriet", "Colette"] and has_left(tab, 5)
  fill_case(tab, just)
  tab.double_click(story)
  expect answers(tab) == ["Change nothing.", "Nothing that you have yet can do her justice."]
  expect has_left(tab, 3) and askable(tab) == [swap]
  expect tab.texts(css(".reason"))[1] == "Already asked about these six."
}

test "a swap can lead to a just case with two objects from one decade" {
  set_time_limit(120s)
  tab = open_game()
  resume(tab, [], 0, "arranging", bequest: 67)
  fill_case(tab, [
    "Sardine tin, 1916", "Stained shoes, 1920", "Register, 1932", "Dried roses, 1956",
    "Pill bottle, 1964", "Boat ticket, 1985",
  ])
  expect collect_signatures(tab).size == 3
  tab.click(swap)
  expect answers(tab)
    == ["Take out Sardine tin, 1916, and put in Playbill, 1952. Swaps left after that: 1."]
}

test "starting a bequest, even the same one, clears the signatures and the hints" {
  set_time_limit(120s)
  tab = open_game()
  resume(tab, scented_ids, 1, "arranging")
  tab.click(years)
  tab.click("Another dancer")
  tab.type("Bequest number", "1")
  tab.click("Unpack her boxes")
  expect has_left(tab, 0) and answers(tab).is_empty()
  expect tab.texts(css(".note")) == List.filled(8, "no note")
  exhibit(tab, prodigy)
  expect has_left(tab, 1) and askable(tab) == [years]
}
