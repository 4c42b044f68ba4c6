import test_tabs { BrowserTab, css, open_tab }

with test_tabs

fn ringing(tab: BrowserTab) -> Int { tab.count(css(".wire.is-ringing")) }

test "only the open strings of the held keys ring" {
  tab = open_tab("/")
  expect ringing(tab) == 3
  tab.click("Play D4")
  expect ringing(tab) == 6
  tab.click("Mute D4 left string")
  expect ringing(tab) == 5 and tab.count(css(".wire-left.is-ringing")) == 1
  tab.click("Felt strip")
  expect ringing(tab) == 2 and tab.count(css(".wire-middle.is-ringing")) == 2
  expect tab.attribute("Felt strip", "aria-pressed") == "true"
  tab.click("Felt strip")
  expect tab.attribute("Felt strip", "aria-pressed") == "false"
  expect ringing(tab) == 6
}

test "a third key lets go of the one held longest" {
  tab = open_tab("/")
  for key in ["Play C4", "Play F3", "Play G♯3"] { tab.click(key) }
  expect tab.texts(css(".key[aria-pressed=true]")) == ["F3", "G♯3"]
  expect tab.attribute("Sound the fork", "aria-pressed") == "false"
}

test "the lever is on one pin at a time" {
  tab = open_tab("/")
  tab.click("E4 right pin")
  expect tab.attribute(css(".pin[aria-pressed=true]"), "aria-label") == "E4 right pin"
}

test "each key lies under its own middle string" {
  tab = open_tab("/")
  for note in Note.all {
    (key, pin) =
      (tab.bounding_box("Play {note.label}"), tab.bounding_box("{note.label} middle pin"))
    expect key.x < pin.x and pin.x + pin.width < key.x + key.width
  }
}
