// Steps for page tests, which play the first bequest unless told otherwise. That life's decades
// were really about defiance, fame, pain, teaching, defiance, poverty, love and solitude.
import json
import test_tabs { BrowserTab, css, open_tab }
import ./rules/curation { Curation }
import ./rules/saved { BequestNumber, Saved }

// The Prodigy explains all of these but the flag. It's wrong about the 1910s, 1940s and 1970s.
pub const prodigy: List<Text> = [
  "Medal, 1919",
  "Stained shoes, 1922",
  "X-ray, 1933",
  "Pill bottle, 1941",
  "Red flag, 1956",
  "Empty purse, 1960",
]

pub const prodigy_ids: List<Int> = [53, 48, 30, 35, 17, 36]

// The Recluse explains the key, the shoes, the birdcage and the pills.
pub const recluse: List<Text> = [
  "Door key, 1916",
  "Stained shoes, 1922",
  "Birdcage, 1933",
  "Pill bottle, 1941",
  "Red flag, 1956",
  "Empty purse, 1960",
]

// Each of these is honest enough, but the Teacher ties with the Prodigy at three, and is simpler.
// It's wrong about the 1920s, 1930s, 1970s and 1980s.
pub const teacher: List<Text> = [
  "Red flag, 1916",
  "Stained shoes, 1922",
  "X-ray, 1933",
  "Metronome, 1948",
  "Red flag, 1956",
  "Empty purse, 1960",
]

// The Prodigy explains the tiara and the candle, and fills the 1930s and the 1980s truthfully.
pub const just: List<Text> = [
  "Red flag, 1916", "Tiara, 1927", "Metronome, 1948", "Red flag, 1956", "Candle end, 1964",
  "Scent bottle, 1972",
]

// This is the Prodigy case with the scent bottle in place of the pills, which pleases Colette.
pub const scented_ids: List<Int> = [53, 48, 30, 46, 17, 36]

pub const moved_on = "This game has moved on in another tab, so have another look."
pub const not_saved = "Your changes couldn't be saved on this device."

// Waiting is slow unless few frames are painted. A tab of another browser has storage of its own.
pub fn open_game(browser: Str = "tab") -> BrowserTab {
  tab = open_tab("/", browser: browser)
  tab.set_frame_rate(1)
  tab
}

// The years of the objects in the case, such as "1919 1922".
pub fn in_case(tab: BrowserTab) -> Text { tab.texts(css(".case li button")).join(" ") }

// The box that's open, such as "1910s".
pub fn open_box(tab: BrowserTab) -> Text {
  tab.texts(css("[aria-selected=true] .carton")).join(" ")
}

// Opens the right box, and clicks an object such as "Medal, 1919".
pub fn pick(tab: BrowserTab, name: Str) {
  year = name.cut_last(' ').1?.to_int() else panic("{name} has no year")
  tab.click(css(".carton", text: "{year / 10}0s"))
  tab.click(css(".object b", text: name))
}

pub fn fill_case(tab: BrowserTab, names: [Text]) {
  while tab.count(css(".case li button")) > 0 { tab.click(css(".case li:first-child button")) }
  for name in names { pick(tab, name) }
}

pub fn note(tab: BrowserTab, box: Str, theme: Str) {
  tab.click(css(".carton", text: box))
  tab.type(css("select"), theme)
}

pub fn exhibit(tab: BrowserTab, names: [Text]) {
  fill_case(tab, names)
  tab.click("Open the doors")
  tab.click(css(".opening > button"))
}

pub fn start_bequest(tab: BrowserTab, number: Str) {
  tab.click("Another dancer")
  tab.type("Bequest number", number)
  tab.click("Unpack her boxes")
}

// Loads a saved game in which the objects with these ids have been exhibited this many times.
pub fn resume(tab: BrowserTab, ids: List<Int>, times: Size, phase: Str, bequest: Int = 1) {
  (shown, exhibitions) = (json.encode(ids), json.encode(List.filled(times, ids)))
  curation = "\"shown\":{shown},\"exhibitions\":{exhibitions},\"phase\":\"{phase}\""
  tab.store(:local, "game", `{"bequest":` + "{bequest}" + `,"curation":{` + curation + `}}`)
  tab.reload()
}

// The game after these objects have been put in, and exhibited this many times.
pub fn game_after(number: BequestNumber, ids: [Int], held: Size) -> Saved {
  var played = Curation()
  for id in ids { _ = played.put_in(id) }
  for _ in 0..held {
    played.open()
    played.close()
  }

  Saved { bequest: number, curation: played }
}

pub fn saved_game(tab: BrowserTab) -> Saved? {
  json.try_decode<Saved>(try tab.stored(:local, "game"))
}

pub fn saved_text(tab: BrowserTab) -> Text {
  tab.stored(:local, "game") else panic("nothing has been saved")
}

// Returns the saved text with one part replaced, and saves nothing.
pub fn edited_save(tab: BrowserTab, from: Str, to: Str) -> Text {
  expect saved_text(tab).contains(from)
  saved_text(tab).replace(from, to)
}

// Fakes another tab's move. A tab that's frozen, or a moment behind, doesn't hear of it.
pub fn other_tab_saves(tab: BrowserTab, save: Str, is_heard: Bool) {
  tab.store(:local, "game", save, is_heard: is_heard)
}

pub type Move = put_in | take_out | open | close | note | ask | start

pub fn make(tab: BrowserTab, move: Move) {
  match move {
    :put_in => tab.click(css(".object b", text: "Scissors, 1910"))
    :take_out => tab.click("Take out Medal, 1919")
    :open => tab.click("Open the doors")
    :close => tab.click("Back to the storeroom")
    :note => tab.type(css("select"), "Fame")
    :ask => tab.click("What were these years about?")
    :start => {
      tab.click("Another dancer")
      tab.press_in("Bequest number", "enter")
    }
  }
}
