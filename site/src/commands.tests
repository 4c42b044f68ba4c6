import test_tabs { css }
import ./browsing { open_a3 }

with test_tabs

test "a note can be tuned and graded from the keyboard" {
  tab = open_a3()
  for _ in 0..7 { tab.press("shift+right") }
  for key in ["shift+left", "left", "left", "right", "s", "h"] { tab.press(key) }
  expect tab.is_visible("It held")
  for key in ["g", "tab", "enter"] { tab.press(key) }
  expect tab.texts(css(".result .total dd")) == ["−0.3¢"]
  tab.press("n")
  expect tab.texts(css(".job h2")) == ["Tune D4 from A3"]
  tab.press("m")
  expect tab.count(css(".wire.is-ringing")) == 6
  tab.press("t")
  expect tab.is_visible("Counting…")
  tab.press("p")
  expect tab.is_visible("Nothing is playing")
}

test "the arrow keys leave the pin alone in the help, the debrief and the row of tabs" {
  tab = open_a3()
  tab.click("How to tune")
  expect tab.is_visible("Raise a cent")
  tab.press("right")
  tab.click("Close")
  tab.press_in("Bench", "right")
  expect tab.is_visible("Nothing to trace yet")
  tab.press_in("Back to the bench", "right")
  tab.press_in("Debrief", "left")
  expect tab.texts(css(".rate, .twist p")) == ["1.52", "No twist in the pin"]
}

test "the help has the steps for a unison, and its shortcut" {
  tab = open_a3()
  tab.click("How to tune")
  expect tab.texts(css(".help li b"))[4..] == ["Tune the unison,", "Test the unison"]
  expect tab.has_text(css(".help dl"), "Test the unison")
}

test "a key that's held down keeps the lever moving, but does anything else once" {
  tab = open_a3()
  tab.key_down("right")
  for _ in 0..2 { tab.key_repeat("right") }
  tab.key_up("right")
  expect tab.is_visible("Twisted 0.3¢ sharp")
  tab.key_down("p")
  tab.key_repeat("p")
  tab.key_up("p")
  expect tab.is_visible("Nothing is playing")
}

test "a hard blow sounds the note that it strikes" {
  tab = open_a3()
  tab.press("p")
  tab.press("h")
  expect tab.texts(css(".scope h2, .rate")) == ["A3 with the fork", "1.52"]
}

test "G asks before it grades, and the keys beside it don't answer" {
  tab = open_a3()
  for key in ["shift+right", "g"] { tab.press(key) }
  expect tab.has_text(css("dialog"), "Grade A3?")
  for key in ["t", "h", "g"] { tab.press(key) }
  tab.click("Cancel")
  expect tab.texts(css(".progress, .twist p")) == ["0 of 13 notes graded", "Twisted 1.0¢ sharp"]
  expect tab.count(css("dialog")) == 0
  tab.press("g")
  tab.click("Grade it")
  expect tab.texts(css(".job hgroup *")) == ["1 of 13 notes graded", "A3, from the fork"]

  // The button asks in the same way.
  for button in ["Next: D4", "Raise 0.1¢", "Test blow and grade"] { tab.click(button) }
  expect tab.has_text(css("dialog"), "Grade D4?")
  tab.click("Grade it")
  expect tab.texts(css(".job hgroup *")) == ["2 of 13 notes graded", "D4, from A3"]
}

test "G asks only once about a pin that's untouched" {
  tab = open_a3()
  tab.press("g")
  expect tab.has_text(css("dialog"), "Grade A3 already?")
  tab.click("Grade it")
  expect tab.is_visible("1 of 13 notes graded") and tab.count(css("dialog")) == 0
}

test "no shortcut gives a grade, or answers the question that G asks" {
  tab = open_a3()
  if each(false, true) { tab.press("shift+right") }
  if each(false, true) { tab.press("g") }
  tab.press(each(at_bench()).keys)
  expect tab.texts(css(".progress")) == ["0 of 13 notes graded"]
}

test "a click beside G's question doesn't hand the keys back to the bench" {
  tab = open_a3()
  for key in ["shift+right", "g"] { tab.press(key) }
  tab.point_at(css("dialog"), -20.0, -20.0)
  tab.pointer_down()
  tab.pointer_up()
  for key in ["t", "h", "g"] { tab.press(key) }
  tab.click("Cancel")
  expect tab.texts(css(".progress, .twist p")) == ["0 of 13 notes graded", "Twisted 1.0¢ sharp"]
}
