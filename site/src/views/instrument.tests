import test_tabs { BrowserTab, css, open_tab }
import ../browsing { open_at, pin_in_hand }
import ../rules/samples { graded, octave_with, tested_a3 }
import ../rules/sitting { Sitting }

with test_tabs

fn ringing(tab: BrowserTab) -> Int { tab.count(css(".wire.is-ringing")) }

test "only the open strings of the held keys ring" {
  tab = open_tab("/")
  expect ringing(tab) == 3
  tab.click("Play D4")
  expect ringing(tab) == 6
  tab.click("Mute D4 left string")
  expect ringing(tab) == 5 and tab.count(css(".wire-left.is-ringing")) == 1
  tab.click("Felt strip")
  expect ringing(tab) == 2 and tab.count(css(".wire-middle.is-ringing")) == 2
  expect tab.attribute("Felt strip", "aria-pressed") == "true"
  tab.click("Felt strip")
  expect tab.attribute("Felt strip", "aria-pressed") == "false"
  expect ringing(tab) == 6
}

test "a third key lets go of the one held longest" {
  tab = open_tab("/")
  for key in ["Play C4", "Play F3", "Play G♯3"] { tab.click(key) }
  expect tab.texts(css(".key[aria-pressed=true]")) == ["F3", "G♯3"]
  expect tab.attribute("Sound the fork", "aria-pressed") == "false"
}

test "the lever is on one pin at a time" {
  tab = open_tab("/")
  tab.click("E4 right pin")
  expect pin_in_hand(tab) == "E4 right pin"
}

test "each key lies under its own middle string" {
  tab = open_tab("/")
  for note in Note.all {
    (key, pin) =
      (tab.bounding_box("Play {note.label}"), tab.bounding_box("{note.label} middle pin"))
    expect key.x < pin.x and pin.x + pin.width < key.x + key.width
  }
}

test "each graded key says in words how its unison stands, apart from its grade" {
  var session =
    graded([(:a3, :fork, 15), (:d4, :note(:a3), 15), (:g3, :note(:d4), 4), (:c4, :note(:g3), -3)])
  session.set_strip(false)
  for note in [Note.d4, :g3, :c4] { session.test_unison(note) }

  tab = open_at(Sitting { session })
  expect tab.texts(css(".key:has(.unison-state)"))
    == ["G3 Off ≈ close", "A3 Off ? untested", "C4 Close = clean", "D4 Clean ≠ off"]
}

test "a key's unison is untested again once an outer string has moved" {
  tab = open_at(Sitting { session: tested_a3(17, 14), side: :left })
  expect tab.attribute("Play A3", "aria-description") == "Graded off, unison clean"
  for button in ["Raise 0.1¢", "Lower 0.1¢"] { tab.click(button) }
  expect tab.texts(css(".mark, .unison-state")) == ["Off", "? untested"]
  expect tab.attribute("Play A3", "aria-description") == "Graded off, unison untested"
}

test "on a phone, a unison's state fits its key, and no black key covers a white one's" {
  tab = open_at(Sitting { session: octave_with([]) })
  tab.resize(360, 740)
  keys = tab.bounding_boxes(css(".key"))
  states = tab.bounding_boxes(css(".unison-state"))
  for at, note in Note.all {
    (key, state) = (keys[at], states[at])
    expect key.x <= state.x and state.x + state.width <= key.x + key.width
    expect state.y >= if note.is_black { key.y } else { keys[1].y + keys[1].height }
  }
}
