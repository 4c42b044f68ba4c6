import json
import test_tabs { css }
import ./browsing { open_a3 }
import ./rules/samples { piano_with }
import ./rules/session { Session }

with test_tabs

// A tab that was frozen doesn't hear of another's work.
test "she turns the pin that she's looking at, though another tab has moved the lever" {
  tab = open_a3()
  moved = Sitting { session: Session(piano_with([(:a3, -60)])), note: :e4, side: :left }
  tab.store(:unsent, "sitting", json.encode(moved), is_heard: false)
  tab.click("Raise 1.0¢")
  expect tab.texts(css(".lever h2, .twist p")) == ["E4, left pin", "No twist in the pin"]
  tab.click("A3 middle pin")
  expect tab.texts(css(".lever h2, .twist p")) == ["A3, middle pin", "Twisted 1.0¢ sharp"]
}
