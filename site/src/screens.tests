import test_tabs
import ./browsing { open_at, pin_in_hand }
import ./rules/samples { graded, octave_with, repeating }
import ./rules/sitting { Sitting }

with test_tabs

test "N goes to an ungraded note before any unison" {
  tab = open_at(Sitting { session: graded([(:a3, :fork, 0)]), side: :left })
  tab.press("n")
  expect pin_in_hand(tab) == "D4 middle pin"
}

test "once every note is graded, Next goes to the lowest untested unison, and then the debrief" {
  var octave = octave_with(repeating([15]))
  octave.set_strip(false)
  for other in Note.all.filter(it => it is not (:g3 | :d4)) { octave.test_unison(other) }

  tab = open_at(Sitting { session: octave, note: :c4 })
  tab.click("Next: G3's unison")
  expect pin_in_hand(tab) == "G3 left pin"
  for key in ["u", "n"] { tab.press(key) }
  expect pin_in_hand(tab) == "D4 left pin"
  for button in ["Test the unison", "F3 right pin", "Raise 0.1¢", "Next: F3's unison"] {
    tab.click(button)
  }

  expect pin_in_hand(tab) == "F3 left pin"
  for button in ["Test the unison", "See the debrief"] { tab.click(button) }
  expect tab.is_visible("Every grade")
}
