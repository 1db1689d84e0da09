import test_tabs { BrowserTab, css, open_tab, wait }
import ./playing { exhibit, just, prodigy, teacher }

with test_tabs

// Shows the same case at the two exhibitions that are left.
fn change_nothing(tab: BrowserTab) {
  for way_out in ["Back to the storeroom", "See who she was"] {
    tab.click("Open the doors")
    tab.click(way_out)
  }
}

test "three exhibitions and two gifts do her justice" {
  set_time_limit(120s)
  tab = open_tab("/")
  exhibit(tab, prodigy)
  exhibit(tab, teacher)
  exhibit(tab, just)
  tab.reload()
  expect tab.texts(css("#verdict")) == ["You did her justice."]
  expect tab.texts(css(".attempts li"))
    == ["1. The Prodigy 5 of 8", "2. The Teacher 4 of 8", "3. The Prodigy 8 of 8"]
  expect tab.count(css(".missed")) == 0
  expect not tab.is_visible("Open the doors")
}

test "the ending says what visitors got wrong, and what really happened" {
  set_time_limit(120s)
  tab = open_tab("/")
  exhibit(tab, prodigy)
  change_nothing(tab)
  expect tab.texts(css("#verdict")) == ["Her friends would know her."]
  expect tab.texts(css(".score"))
    == ["The last case stays for good. It gets 5 of her 8 decades right."]
  expect tab.texts(css(".chapter:has(.missed) .when"))
    == ["1910s Defiance", "1940s Teaching", "1970s Love"]
  expect tab.texts(css(".missed"))
    == ["✗ Taken for fame", "✗ Taken for pain", "✗ Taken for solitude"]
  expect tab.texts(css(".events"))[7].starts_with("She had the telephone taken out.")
}

test "her shadow dances through her real life until a decade is chosen" {
  set_time_limit(120s)
  tab = open_tab("/")
  tab.set_frame_rate(1)
  exhibit(tab, prodigy)
  change_nothing(tab)
  wait(4s)
  expect tab.attribute(css("#gallery"), "aria-label")
    == "Her shadow as she really was in the 1920s: Fame"
  tab.click(css(".when b", text: "Poverty"))
  wait(4s)
  expect tab.attribute(css("#gallery"), "aria-label")
    == "Her shadow as she really was in the 1960s: Poverty"
}
