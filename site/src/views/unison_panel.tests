import json
import test_tabs { BrowserTab, css, open_tab }
import ../browsing { grade_note, open_at, open_saved }
import ../rules/notes { Note }
import ../rules/overtones { Pitch }
import ../rules/samples { saved_with_a_gap, sharp_a3, tested_a3 }
import ../rules/sitting { Sitting }

with test_tabs

fn outcome(tab: BrowserTab) -> List<Text> { tab.texts(css(".outcome h3, .outcome p")) }

fn has_its_grade(tab: BrowserTab) -> Bool {
  tab.texts(css(".verdict, .result dd")) == ["Off", "0.0¢", "+1.5¢", "+1.5¢"]
}

const clean: List<Text> = [
  "A3's unison is clean, with a spread of 0.3¢.",
  "Left: held, +1.5¢ inherited, +0.2¢ new",
  "Right: held, +1.5¢ inherited, −0.1¢ new",
]

test "a unison can be clean on a note that's off, and shows its figures by ear too" {
  tab = open_at(Sitting { session: sharp_a3(17, 14), side: :left })
  expect tab.texts(css(".scope h2, .rate")) == ["A3 alone", "0.05 to 0.15"]
  expect outcome(tab)[0] == "A3's unison is untested."
  if each(false, true) { tab.click("By ear") }
  tab.click("Test the unison")
  expect outcome(tab) == clean and has_its_grade(tab)
}

test "a test gives a hard blow first, and can be repeated" {
  (from, size, verdict) = each((Pitch(25), "1.0¢", "close"), (Pitch(26), "1.1¢", "off"))
  tab = open_at(Sitting { session: sharp_a3(15, from), side: :right })
  for _ in 15..from { tab.press("left") }
  expect tab.texts(css(".rate")) == ["0.00 to 0.00"]
  tab.press("u")
  headline = "A3's unison is {verdict}, with a spread of {size}."
  left = "Left: held, +1.5¢ inherited, 0.0¢ new"
  expect outcome(tab)
    == [headline, left, "Right: sprang back {size} sharp, +1.5¢ inherited, +{size} new"]
  expect tab.is_visible("It sprang back {size} sharp")
  tab.press("u")
  expect outcome(tab) == [headline, left, "Right: held, +1.5¢ inherited, +{size} new"]
  expect tab.is_visible("It held") and has_its_grade(tab)
}

test "a result stands until an outer string's pitch changes" {
  tab = open_at(Sitting { session: sharp_a3(17, 14), side: :left })
  for button in ["Test the unison", "Felt strip", "Hard blow", "Settle"] { tab.click(button) }
  tab.reload()
  for button in ["Next: D4", "Raise 0.1¢"] { tab.click(button) }
  grade_note(tab)
  tab.click("A3 left pin")

  expect tab.is_visible("2 of 13 notes graded") and outcome(tab) == clean
  for button in ["Raise 0.1¢", "Lower 0.1¢"] { tab.click(button) }
  expect outcome(tab)[0] == "A3's unison is untested." and has_its_grade(tab)
  expect not tab.has_text(css(".outcome"), "¢")
}

test "a new piano has no results" {
  tab = open_at(Sitting { session: tested_a3(17, 14) })
  for button in ["New piano", "Start again", "Raise 0.1¢"] { tab.click(button) }
  grade_note(tab)

  expect outcome(tab)[0] == "A3's unison is untested."
}

test "a test is refused while a string is muted, and the page names each" {
  tab = open_at(Sitting { session: sharp_a3(17, 14), side: :left })
  for button in ["Felt strip", "Raise 1.0¢"] { tab.click(button) }
  for (named, next) in [
    ("left and right strings are", "middle"),
    ("left, middle and right strings are", "left"),
    ("middle and right strings are", "right"),
    ("middle string is", "middle"),
  ] {
    expect tab.is_disabled("Test the unison")
    tab.press("u")
    expect tab.texts(css(".twist p, .refusal, .outcome h3"))
      == ["Twisted 1.0¢ sharp", "A3's {named} muted.", "A3's unison is untested."]
    tab.click("Mute A3 {next} string")
  }

  expect not tab.is_disabled("Test the unison") and tab.count(css(".refusal")) == 0
}

test "U does nothing on an ungraded note, and nor does G on a graded one" {
  (note, key) = each((Note.d4, "u"), (Note.a3, "g"))
  var session = tested_a3(17, 14)
  session.set_strip(false)
  session.work_pin(:d4, :left, :turn(10))
  tab = open_at(Sitting { session, note, side: :left })
  expect tab.is_visible("Test the unison") == (note == :a3)
  before = (tab.screen(), tab.stored(:unsent, "sitting"))
  tab.press(key)
  expect (tab.screen(), tab.stored(:unsent, "sitting")) == before
}

test "a result is withdrawn in every tab when one of them turns an outer pin" {
  tab = open_at(Sitting { session: sharp_a3(17, 14), side: :left })
  other = open_tab("/")
  tab.click("Test the unison")
  expect outcome(other) == clean
  other.click("Raise 0.1¢")
  expect outcome(tab)[0] == "A3's unison is untested."
}

test "a test is refused if a tab that this one hasn't heard from has muted a string" {
  var sitting = Sitting { session: sharp_a3(17, 14), side: :left }
  tab = open_at(sitting)
  sitting.session.set_mute(:a3, :right, true)
  tab.store(:unsent, "sitting", json.encode(sitting), is_heard: false)
  tab.click("Test the unison")
  expect tab.texts(css(".twist p, .refusal, .outcome h3"))
    == ["No twist in the pin", "A3's right string is muted.", "A3's unison is untested."]
}

test "work that was saved with a unison gap can have that unison tuned" {
  tab = open_saved(saved_with_a_gap())
  for note in ["D4", "G3", "C4", "F3", "A3"] {
    tab.click("{note} left pin")
    expect outcome(tab)[0] == "{note}'s unison is untested."
  }

  // She pulls each string two cents past the middle one, and eases back.
  for _ in 0..5 { tab.click("Lower 1.0¢") }
  for _ in 0..2 { tab.click("Raise 1.0¢") }
  tab.click("A3 right pin")
  for _ in 0..3 { tab.click("Raise 1.0¢") }
  for _ in 0..2 { tab.click("Lower 1.0¢") }
  tab.reload()
  expect tab.is_visible("5 of 13 notes graded") and tab.count(css(".alert")) == 0
  tab.click("Test the unison")
  expect outcome(tab)[0] == "A3's unison is clean, with a spread of 0.0¢." and has_its_grade(tab)
}

test "work with a result that doesn't fit its pins is set aside" {
  text = json.encode(Sitting { session: tested_a3(45, 14) })
  tab = open_saved(text.replace(`{"pitch":45,"sprang":0}`, `{"pitch":15,"sprang":0}`))
  expect tab.texts(css(".alert, .progress"))
    == ["Your saved work couldn't be read, so it has been set aside.", "0 of 13 notes graded"]
}
