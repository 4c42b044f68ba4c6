import test_tabs { BrowserTab, css }
import ../browsing { grade_note, open_at, open_debrief }
import ../rules/notes { Source }
import ../rules/overtones { Pitch }
import ../rules/piano { Side }
import ../rules/samples { branching, graded, piano_with }
import ../rules/session { Session }
import ../rules/sitting { Sitting }

with test_tabs

fn story(tab: BrowserTab) -> List<Text> { tab.texts(css(".story h2, .story li, .story p")) }

test "the debrief opens on where the largest error began, and names its heirs" {
  tab = open_debrief(branching())
  expect tab.texts(css(".summary p, .summary h2, .summary dd")) == [
    "So far, with 9 of 13 notes graded",
    "The largest error began at G3, which you set 1.8¢ sharp against D4. It was inherited by 4 later notes.",
    "6 of 9",
    "2.2¢",
    "0",
    "0 of 9",
  ]
  expect story(tab) == [
    "G3 ended 1.7¢ sharp",
    "Fork true",
    "A3 +0.2¢",
    "D4 −0.3¢",
    "G3 +1.8¢",
    "It inherited −0.1¢ from D4. A new error of +1.8¢ began here, and was passed on to C4, F3, A♯3 and F4.",
  ]
}

test "any note can be followed" {
  tab = open_debrief(branching())
  tab.click(css(".ledger button", text: "B3"))
  expect story(tab) == [
    "B3 ended 0.4¢ flat",
    "Fork true",
    "A3 +0.2¢",
    "E4 0.0¢",
    "B3 −0.6¢",
    "It inherited +0.2¢ from E4. A new error of −0.6¢ began here, and went no further.",
  ]
  tab.click(css(".ledger button", text: "A♯3"))
  expect story(tab).last() == "It inherited +1.2¢ from F3. Nothing new began here."
}

test "the table keeps each inherited error apart from each new one" {
  var session = Session(piano_with([(:a3, 6), (:d4, -12)]))
  _ = session.grade(:a3, :fork)
  session.work_pin(:d4, :middle, :turn(30))
  session.set_mute(:d4, :right, false)
  _ = session.grade(:d4, :note(:a3))
  tab = open_debrief(session)
  expect tab.texts(css(".ledger th")) == [
    "Note",
    "Tuned from",
    "Inherited",
    "New here",
    "From true",
    "Test blow (middle pin)",
    "Grade",
  ]
  expect tab.texts(css(".ledger td")) == [
    "A3", "the fork", "0.0¢", "+0.6¢", "+0.6¢", "held", "Close",
    "D4", "A3", "+0.6¢", "−0.8¢", "−0.2¢", "−2.0¢", "Close",
  ]
  expect tab.texts(css(".summary dd")) == ["0 of 2", "0.6¢", "1", "0 of 2"]
  expect tab.has_text(css(".story p"), "the test blow moved it by −2.0¢.")
}

test "the debrief has words for no grades, and for no errors" {
  tab = open_debrief(graded([]))
  expect tab.is_visible("Nothing to trace yet")
  tab.click("Back to the bench")
  grade_note(tab)
  tab.click("Debrief")
  expect tab.is_visible("No error began anywhere. Every graded note is true.")
}

test "a flat slip at the end of the chain has inherited nothing, and has no heirs" {
  tab = open_debrief(graded([(:a3, :fork, 0), (:e4, :note(:a3), 4), (:d4, :note(:a3), -15)]))
  expect tab.texts(css(".summary h2, .summary dt, .summary dd")) == [
    "The largest error began at D4, which you set 1.5¢ flat against A3. No later note inherited it.",
    "Clean notes",
    "1 of 3",
    "Furthest from true",
    "1.5¢",
    "Middle pin sprang back",
    "0",
    "Clean unisons",
    "0 of 3",
  ]
  expect story(tab).last()
    == "It inherited no error from A3. A new error of −1.5¢ began here, and went no further."
}

// A3 is 1.5 cents sharp, D4 and G3 end at `error`, and C4 is 0.2 cents sharp.
fn slip_at_d4(error: Pitch) -> List<(Note, Source, Pitch)> {
  [(:a3, :fork, 15), (:d4, :note(:a3), error), (:g3, :note(:d4), error), (:c4, :note(:g3), 2)]
}

fn follow(tab: BrowserTab, note: Note) { tab.click(css(".ledger button", text: note.label)) }

fn told(tab: BrowserTab) -> List<Text> { tab.texts(css(".summary h2, .stop.kin-heir b, .story p")) }

test "an error stops at a note that ended true" {
  tab = open_debrief(graded(slip_at_d4(0)))
  expect told(tab) == [
    "The largest error began at A3, which you set 1.5¢ sharp against the fork. It was inherited by 1 later note.",
    "D4",
    "It inherited no error from the fork. A new error of +1.5¢ began here, and was passed on to D4, and canceled there.",
  ]
  follow(tab, :d4)
  expect told(tab)[1..]
    == ["It inherited +1.5¢ from A3. A new error of −1.5¢ began here, and went no further."]
  follow(tab, :c4)
  expect tab.texts(css(".story li")) == ["Fork true", "A3 +1.5¢", "D4 −1.5¢", "G3 0.0¢", "C4 +0.2¢"]
}

test "an error that's canceled on one branch carries on along another" {
  tab = open_debrief(graded(slip_at_d4(0) + [(:e4, :note(:a3), 15), (:b3, :note(:e4), 16)]))
  expect told(tab) == [
    "The largest error began at A3, which you set 1.5¢ sharp against the fork. It was inherited by 3 later notes.",
    "D4",
    "B3",
    "E4",
    "It inherited no error from the fork. A new error of +1.5¢ began here, and was passed on to D4, E4 and B3, and canceled at D4.",
  ]
}

test "an error that's overshot isn't canceled" {
  tab = open_debrief(graded(slip_at_d4(-1)))
  expect told(tab)[0]
    == "The largest error began at D4, which you set 1.6¢ flat against A3. It was inherited by 2 later notes."
  follow(tab, :a3)
  expect told(tab)[1..] == [
    "D4",
    "G3",
    "C4",
    "It inherited no error from the fork. A new error of +1.5¢ began here, and was passed on to D4, G3 and C4.",
  ]
}

test "the story names each note at which an error was canceled" {
  tab = open_debrief(graded(slip_at_d4(0) + [(:e4, :note(:a3), 7), (:b3, :note(:e4), 0)]))
  expect tab.has_text(css(".story p"), "passed on to D4, E4 and B3, and canceled at D4 and B3.")
}

test "all that's said of a grade's spring-back names the middle pin, whichever was twisted" {
  side = each(Side.all)
  var session = Session(piano_with([(:a3, 6)]))
  session.work_pin(:a3, side, :turn(10))
  _ = session.grade(:a3, :fork)
  tab = open_at(Sitting { session })
  var said = tab.texts(css(".remark"))
  tab.click("Debrief")
  said.append(tab.texts(css(".summary dt, .story p, .ledger th")))
  said.retain(text => text.contains("blow") or text.lower_ascii().contains("sprang"))
  expect said.filter(text => not text.lower_ascii().contains("middle pin")) == []

  // The story leaves out a pin that held.
  expect said.size == if side == :middle { 4 } else { 3 }
  expect tab.texts(css(".summary dd"))[2] == if side == :middle { "1" } else { "0" }
}
