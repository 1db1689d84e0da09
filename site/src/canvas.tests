// The large picture: its pixels, and presses on its pile.
import test_tabs { BrowserTab, css, open_tab, wait }
import ./playing { fill_case, in_case, pick, prodigy, prodigy_ids, recluse, resume }
import ./pointing { Gesture, press_within }

with test_tabs

fn open_gallery() -> BrowserTab {
  tab = open_tab("/")
  tab.set_frame_rate(2)
  wait(2s)
  tab
}

// The scene is 720 units wide, whatever the size of the canvas.
fn scale_of(tab: BrowserTab) -> F64 { tab.bounding_box(css("#gallery")).width / 720.0 }

fn light_at(tab: BrowserTab, x: F64, y: F64) -> Int {
  tab.color_at(css("#gallery"), x * scale_of(tab), y * scale_of(tab)).r
}

fn is_dark(tab: BrowserTab, x: F64, y: F64) -> Bool { light_at(tab, x, y) < 130 }

fn press_pile(tab: BrowserTab, gesture: Gesture, place: (F64, F64)) {
  press_within(tab, css("#gallery"), gesture, place.0 * scale_of(tab), place.1 * scale_of(tab))
}

test "an object that's picked is painted in the case" {
  tab = open_gallery()
  expect is_dark(tab, 200, 420)
  pick(tab, "Medal, 1919")
  wait(3s)
  expect not is_dark(tab, 200, 420)
}

test "a click on the pile takes that object out, and one beside it takes nothing" {
  set_time_limit(120s)
  tab = open_gallery()
  fill_case(tab, prodigy)
  for x in [250.0, 500.0] { press_pile(tab, :click, (x, 400)) }
  expect tab.texts(css(".case li button")) == ["1919", "1922", "1941", "1956", "1960"]
}

test "a click on the pile can be undone, and takes nothing out once the doors have opened" {
  set_time_limit(120s)
  (medal, all_six) = (pile_places[0], "1919 1922 1933 1941 1956 1960")
  tab = open_gallery()
  fill_case(tab, prodigy)
  press_pile(tab, :click, medal)
  tab.click("Undo")
  expect tab.is_visible("Undone: took out Medal, 1919.") and in_case(tab) == all_six
  resume(tab, prodigy_ids, 2, "arranging")
  for step in ["Open the doors", "See who she was", "Show its shadow"] {
    tab.click(step)
    wait(1s)
    press_pile(tab, :click, medal)
    expect in_case(tab) == all_six
  }
}

test "the picture is named as an empty case until there's an object in it, and again after Undo" {
  set_time_limit(120s)
  empty = "An empty glass case, and a bare wall"
  tab = open_gallery()
  expect tab.name_of(css("#gallery")) == empty
  pick(tab, "Empty purse, 1960")
  expect tab.name_of(css("#gallery"))
    == "A pile of objects, whose shadow on the wall is The Prodigy"
  expect tab.is_visible("It explains 1 of 1 object")
  tab.click("Undo")
  expect tab.name_of(css("#gallery")) == empty
}

// Only the Prodigy has her head at the first point, and only the Recluse has a cat at the second.
fn shadows(tab: BrowserTab) -> (Bool, Bool) {
  wait(4s)
  (is_dark(tab, 520, 119), is_dark(tab, 352, 416))
}

test "the shadow is the figure that visitors see, and fades when the case is emptied" {
  set_time_limit(120s)
  tab = open_gallery()
  tab.set_reduced_motion(each(false, true))
  fill_case(tab, prodigy)
  expect shadows(tab) == (true, false)
  fill_case(tab, recluse)
  expect shadows(tab) == (false, true)
  expect tab.attribute(css("#gallery"), "aria-label")
    == "A pile of objects, whose shadow on the wall is The Recluse"
  fill_case(tab, [])
  expect shadows(tab) == (false, false)
}

// Two objects that tell a story, and a point on the wall that only its figure covers.
data Landmark { title: Text, ids: List<Int>, x: F64, y: F64 }

const landmarks: List<Landmark> = [
  Landmark { title: "The Star", ids: [2, 3], x: 486, y: 112 },     // Her head
  Landmark { title: "The Teacher", ids: [2, 5], x: 558, y: 304 },  // Her pupil
  Landmark { title: "The Prodigy", ids: [0, 1], x: 462, y: 412 },  // The music box
  Landmark { title: "The Exile", ids: [0, 3], x: 354, y: 304 },    // The suitcase
  Landmark { title: "The Recluse", ids: [2, 4], x: 342, y: 412 },  // The cat
  Landmark { title: "The Muse", ids: [0, 10], x: 378, y: 352 },    // Her long dress
  Landmark { title: "The Rebel", ids: [6, 9], x: 426, y: 76 },     // The flag
  Landmark { title: "The Martyr", ids: [2, 6], x: 462, y: 220 },   // Her bent back
]

test "each of the eight stories casts its own figure" {
  set_time_limit(120s)
  tab = open_gallery()
  tab.set_reduced_motion(true)
  var walls = List<List<Int>>()
  for landmark in landmarks {
    resume(tab, landmark.ids, 0, "arranging")
    wait(1s)
    expect tab.texts(css(".placard em")) == [landmark.title]
    expect is_dark(tab, landmark.x, landmark.y)
    walls.push(landmarks.map(it => light_at(tab, it.x, it.y)))
  }

  for own, wall in walls {
    expect walls.count(other => other[own] < wall[own] + 30) == 1
  }
}

test "only an object that the story can't explain keeps its own shadow" {
  set_time_limit(120s)
  tab = open_gallery()
  fill_case(tab, prodigy[..4])
  wait(4s)
  expect not is_dark(tab, 602, 412)
  pick(tab, "Newspaper, 1952")
  wait(4s)
  expect is_dark(tab, 602, 412)
}

test "visitors talk only while the doors are open" {
  set_time_limit(120s)
  tab = open_gallery()
  tab.set_reduced_motion(true)
  fill_case(tab, prodigy)
  tab.click("Open the doors")
  wait(1s)
  expect not is_dark(tab, 40, 120)
  tab.click("Back to the storeroom")
  wait(1s)
  expect is_dark(tab, 40, 120)
}

test "at the end, the shadow is who she really was in the chosen decade" {
  set_time_limit(120s)
  tab = open_gallery()
  fill_case(tab, prodigy)
  for _ in 0..3 {
    tab.click("Open the doors")
    tab.click(css(".opening > button"))
  }

  // The first point is on the rebel's flag, and the second is on the head of the pauper's mop.
  tab.click(css(".chapters li:first-child button"))
  wait(4s)
  expect is_dark(tab, 530, 60) and not is_dark(tab, 600, 425)
  tab.click(css(".when b", text: "Poverty"))
  wait(4s)
  expect not is_dark(tab, 530, 60) and is_dark(tab, 600, 425)
}

test "a double click on the medal leaves the shoes, which slide into its place" {
  set_time_limit(120s)
  tab = open_gallery()
  fill_case(tab, prodigy[..2])
  press_pile(tab, :double_click, (188, 399))
  expect tab.texts(css(".case li button")) == ["1922"]

  // A later click there is meant.
  wait(1s)
  press_pile(tab, :click, (188, 399))
  expect tab.count(css(".case li button")) == 0
}

// A point on each object of a full pile, in the order that they went in.
const pile_places: List<(F64, F64)> = [
  (190, 410), (120, 400), (255, 400), (150, 335), (230, 335), (190, 270),
]

test "however an object in the pile is pressed, it comes out and the other five stay" {
  set_time_limit(120s)
  gesture = each(Gesture.all)
  tab = open_gallery()
  years: List<Text> = ["1919", "1922", "1933", "1941", "1956", "1960"]
  for index, place in pile_places {
    resume(tab, prodigy_ids, 0, "arranging")
    wait(1s)
    press_pile(tab, gesture, place)
    expect tab.texts(css(".case li button")) == years.filter(year => year != years[index])
  }
}
