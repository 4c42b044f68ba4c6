import json
import test_tabs { BrowserTab, css }
import ./browsing { open_a3, open_at }
import ./rules/samples { graded, piano_with }
import ./rules/session { Session }

with test_tabs

fn held_keys(tab: BrowserTab) -> List<Text> { tab.texts(css(".key[aria-pressed=true] .name")) }

test "what's played follows the lever, unless nothing is being played" {
  tab = open_at(Sitting { session: graded([(:a3, :fork, 0)]) })
  tab.click("D4 middle pin")
  expect held_keys(tab) == ["A3", "D4"]
  tab.click("D4 left pin")
  expect held_keys(tab) == ["D4"]
  tab.click("Play D4")
  tab.click("E4 middle pin")
  expect held_keys(tab).is_empty()
}

// A tab that was frozen doesn't hear of another's work.
test "she turns the pin that she's looking at, though another tab has moved the lever" {
  tab = open_a3()
  moved = Sitting { session: Session(piano_with([(:a3, -60)])), note: :e4, side: :left }
  tab.store(:unsent, "sitting", json.encode(moved), is_heard: false)
  tab.click("Raise 1.0¢")
  expect tab.texts(css(".lever h2, .twist p")) == ["E4, left pin", "No twist in the pin"]
  tab.click("A3 middle pin")
  expect tab.texts(css(".lever h2, .twist p")) == ["A3, middle pin", "Twisted 1.0¢ sharp"]
}
