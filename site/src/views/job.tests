import test_tabs { css }
import ../browsing { grade_note, grade_shown, open_a3, open_at, open_d4 }
import ../rules/notes { Note }
import ../rules/piano { Side }
import ../rules/samples { graded, piano_with }
import ../rules/session { Session }
import ../rules/sitting { Sitting }
import ./coach_before_grade { advice }

with test_tabs

test "a first note, from the felt strip to its grade" {
  tab = open_a3()
  tab.click("Felt strip")
  expect advice(tab)[0] == "Mute the outer strings."
  tab.click("Lay the felt strip")
  expect advice(tab)[0] == "Raise the pitch with the lever."
  for _ in 0..6 { tab.click("Raise 1.0¢") }
  expect advice(tab)[0] == "Now settle the pin."
  tab.click("Settle")
  for _ in 0..3 { tab.click("Raise 0.1¢") }
  tab.click("Settle")
  expect advice(tab)[0] == "That's clean, and the pin is settled."
  grade_note(tab)
  expect grade_shown(tab) == ["Clean", "0.0¢", "−0.2¢", "−0.2¢"]
  expect tab.is_visible("The middle pin held under the test blow.")
    and tab.is_visible("1 of 13 notes graded")
  tab.click("Next: D4")
  expect tab.texts(css(".job h2")) == ["Tune D4 from A3"]
}

test "a pin that's graded while twisted springs back first, and there's no second try" {
  tab = open_a3()
  for _ in 0..6 { tab.click("Raise 1.0¢") }
  tab.click("Test blow and grade")
  tab.double_click("Grade it")
  tab.reload()
  expect grade_shown(tab) == ["Off", "0.0¢", "−2.0¢", "−2.0¢"]
  expect tab.is_visible("The middle pin wasn't settled, and the test blow knocked it 2.0¢ flat.")
  expect tab.texts(css(".rate, .mark")) == ["0.51", "Off"]
  expect not tab.is_visible("Test blow and grade")
}

test "a note inherits from the reference that she chose" {
  session = graded([(:a3, :fork, 12), (:d4, :note(:a3), -9)])
  tab = open_at(Sitting { session, note: :f3 })
  expect tab.texts(css(".references [aria-pressed=true]")) == ["A3"]
  tab.click("Tune from D4")
  expect tab.texts(css(".references [aria-pressed=true]")) == ["D4"]
  tab.click("G3 middle pin")
  tab.click("F3 middle pin")
  expect tab.texts(css(".job h2, .scope h2")) == ["Tune F3 from D4", "F3 with D4"]
  tab.click("Lower 1.0¢")
  tab.click("Settle")
  grade_note(tab)
  expect grade_shown(tab) == ["Clean", "−0.9¢", "+0.1¢", "−0.8¢"]
}

test "a note that she puts aside is still graded from the reference that she tuned it from" {
  tab = open_at(Sitting { session: graded([(:a3, :fork, 0)]), note: :f3 })
  for button in ["Raise 0.1¢", "Settle"] { tab.click(button) }
  expect tab.texts(css(".job h2, .advice strong"))
    == ["Tune F3 from A3", "That's clean, and the pin is settled."]

  // C4 is F3's usual reference, and she leaves it 1.5 cents sharp.
  for button in ["C4 middle pin", "Raise 1.0¢", "Raise 1.0¢", "Settle"] { tab.click(button) }
  grade_note(tab)
  tab.click("F3 middle pin")
  grade_note(tab)

  expect tab.texts(css(".job h2")) == ["F3, from A3"]
  expect grade_shown(tab) == ["Clean", "0.0¢", "+0.1¢", "+0.1¢"]
}

test "a note can't be graded while it's muted, or has no reference" {
  tab = open_a3()
  tab.click("Mute A3 middle string")
  expect tab.is_disabled("Test blow and grade")
  tab.click("Take out that mute")
  expect not tab.is_disabled("Test blow and grade")
  tab.click("B3 middle pin")
  expect tab.is_disabled("Test blow and grade")
  tab.click("Go to a note that's ready")
  expect tab.texts(css(".job h2")) == ["Tune A3 from the fork"]
}

test "a note can't be graded against a string that's muted" {
  tab = open_d4(a3: 15)
  for button in ["Mute A3 left string", "Mute A3 middle string"] { tab.click(button) }

  // She hears A3's left string, which is true, and D4 matches the aim exactly.
  expect tab.texts(css(".scope dd")) == ["0.83 wide", "0.83 wide"]
  expect tab.is_disabled("Test blow and grade")
  tab.press("g")
  expect not tab.is_visible("Grade it") and tab.is_visible("1 of 13 notes graded")
  tab.click("Take out that mute")
  expect tab.texts(css(".rate")) == ["0.07 to 0.83"] and not tab.is_disabled("Test blow and grade")
}

test "a grade's figures stand under the right words, and its color goes by the new error alone" {
  session = graded([(:a3, :fork, 12), (:d4, :note(:a3), 5), (:g3, :note(:d4), 5)])
  tab = open_at(Sitting { session, note: :d4 })
  expect tab.texts(css(".result dt, .result dd"))
    == ["Inherited from A3", "+1.2¢", "New here", "−0.7¢", "From true pitch", "+0.5¢"]
  expect tab.texts(css(".inherited dd, .fresh dd, .verdict.verdict-close"))
    == ["Close", "+1.2¢", "−0.7¢"]
  expect tab.texts(css(".key:has(.verdict-clean)")) == ["G3 Clean ? untested"]
}

test "when an outer pin springs back, the grade says that it's the middle one that held" {
  tab = open_at(Sitting { session: Session(piano_with([])), side: :left })
  tab.click("Raise 1.0¢")
  grade_note(tab)
  expect tab.texts(css(".remark")) == ["The middle pin held under the test blow."]
}

test "on an outer pin, she's told that the reference's string is muted" {
  tab = open_d4()
  for button in ["Raise 0.1¢", "Settle", "Mute A3 middle string", "D4 left pin"] {
    tab.click(button)
  }

  expect tab.is_disabled("Test blow and grade")
  expect tab.has_text(css(".job"), "A3's middle string is muted.")
  tab.click("Mute A3 middle string")
  grade_note(tab)
  expect tab.is_visible("2 of 13 notes graded")
}

// D4 is tuned from A3, and B3 has no reference yet.
test "the page gives every reason that a note can't be graded, and none if it can" {
  set_time_limit(120s)
  note = each(Note.d4, Note.b3)
  (is_muted, is_a3_muted) = (each(false, true), each(false, true))
  var session = graded([(:a3, :fork, 0)])
  session.set_mute(note, :middle, is_muted)
  session.set_mute(:a3, :middle, is_a3_muted)
  tab = open_at(Sitting { session, note, side: each(Side.all) })

  var reasons = List<Text>()
  if note == :b3 { reasons.push("It has no reference.") }
  if is_muted { reasons.push("{note.label}'s middle string is muted.") }
  if note == :d4 and is_a3_muted { reasons.push("A3's middle string is muted.") }
  expect tab.is_disabled("Test blow and grade") == not reasons.is_empty()
  expect tab.texts(css(".obstacles"))
    == if reasons.is_empty() {
      []
    } else {
      ["{note.label} can't be graded yet. {reasons.join(" ")}"]
    }
}
