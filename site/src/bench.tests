import json
import test_tabs { BrowserTab, css }
import ./browsing { open_a3, open_at, pin_in_hand }
import ./rules/samples { graded, octave_with, piano_with, repeating }
import ./rules/session { Session }

with test_tabs

fn held_keys(tab: BrowserTab) -> List<Text> { tab.texts(css(".key[aria-pressed=true] .name")) }

test "what's played follows the lever, unless nothing is being played" {
  tab = open_at(Sitting { session: graded([(:a3, :fork, 0)]) })
  tab.click("D4 middle pin")
  expect held_keys(tab) == ["A3", "D4"]
  tab.click("D4 left pin")
  expect held_keys(tab) == ["D4"]
  tab.click("Play D4")
  tab.click("E4 middle pin")
  expect held_keys(tab).is_empty()
}

test "N goes to an ungraded note before any unison" {
  tab = open_at(Sitting { session: graded([(:a3, :fork, 0)]), side: :left })
  tab.press("n")
  expect pin_in_hand(tab) == "D4 middle pin"
}

test "once every note is graded, Next goes to the lowest untested unison, and then the debrief" {
  var octave = octave_with(repeating([15]))
  octave.set_strip(false)
  for other in Note.all.filter(it => it is not (:g3 | :d4)) { octave.test_unison(other) }

  tab = open_at(Sitting { session: octave, note: :c4 })
  tab.click("Next: G3's unison")
  expect pin_in_hand(tab) == "G3 left pin"
  for key in ["u", "n"] { tab.press(key) }
  expect pin_in_hand(tab) == "D4 left pin"
  for button in ["Test the unison", "F3 right pin", "Raise 0.1¢", "Next: F3's unison"] {
    tab.click(button)
  }

  expect pin_in_hand(tab) == "F3 left pin"
  for button in ["Test the unison", "See the debrief"] { tab.click(button) }
  expect tab.is_visible("Every grade")
}

// A tab that was frozen doesn't hear of another's work.
test "she turns the pin that she's looking at, though another tab has moved the lever" {
  tab = open_a3()
  moved = Sitting { session: Session(piano_with([(:a3, -60)])), note: :e4, side: :left }
  tab.store(:unsent, "sitting", json.encode(moved), is_heard: false)
  tab.click("Raise 1.0¢")
  expect tab.texts(css(".lever h2, .twist p")) == ["E4, left pin", "No twist in the pin"]
  tab.click("A3 middle pin")
  expect tab.texts(css(".lever h2, .twist p")) == ["A3, middle pin", "Twisted 1.0¢ sharp"]
}
