import test_tabs { BrowserTab, css, open_tab, wait }
import ./browsing { grade_note, grade_shown, open_at }
import ./rules/notes { Note, usual_order }
import ./rules/piano { neglected }
import ./rules/samples { branching, graded }
import ./rules/sitting { Sitting }
import ./views/coach_after_grade { tune_unison_as_told }

with test_tabs

// Does as the coach says, going by its words alone, until it has nothing more for the lever.
fn tune_as_told(tab: BrowserTab) {
  var step = "1.0¢", last_advice = ""
  for _ in 0..60 {
    advice = tab.texts(css(".advice strong"))[0]
    match advice {
      "Mute the outer strings." => tab.click("Lay the felt strip")
      "Raise the pitch with the lever." | "Lower the pitch with the lever." => {
        // Once she has gone past the aim, or settled the pin, she makes smaller moves.
        if last_advice != "" and last_advice != advice { step = "0.1¢" }
        last_advice = advice
        tab.click("{advice.cut(' ').0} {step}")
      }
      "Now settle the pin." => {
        step = "0.1¢"
        tab.click("Settle")
      }
      else => break
    }
  }
}

test "README.md's example runs as shown" {
  set_time_limit(120s)
  tab = open_at(Sitting { session: Session(neglected(each(0..6))) })
  expect tab.texts(css(".job h2, .advice strong"))
    == ["Tune A3 from the fork", "Mute the outer strings."]
  expect tab.texts(css(".nudges button")) == ["−1.0¢", "−0.1¢", "+0.1¢", "+1.0¢"]
  tune_as_told(tab)
  expect tab.is_visible("That's clean, and the pin is settled.")
  tab.click("Test blow and grade")
  expect tab.texts(css("dialog h2")) == ["Grade A3?"]
  tab.click("Grade it")
  expect grade_shown(tab)[..2] == ["Clean", "0.0¢"]
  expect tab.texts(css(".progress, .remark"))
    == ["1 of 13 notes graded", "The middle pin held under the test blow."]
  expect tab.is_visible("Next: D4")
}

test "following the coach sets every middle string cleanly, and leads on to the unisons" {
  set_time_limit(120s)
  tab = open_tab("/")
  tab.set_frame_rate(4)
  for next in ["D4", "G3", "C4", "F3", "A♯3", "D♯4", "G♯3", "C♯4", "F♯3", "B3", "E4", "F4"] {
    tune_as_told(tab)
    grade_note(tab)
    tab.click("Next: {next}")
  }

  tune_as_told(tab)
  grade_note(tab)
  expect tab.is_visible("Next: F3's unison")
  tab.click("Debrief")
  expect tab.is_visible("The middle strings are set")
  expect tab.texts(css(".summary dd"))[0] == "13 of 13"
  expect tab.texts(css(".seams li b")).sorted() == ["A3 with E4", "A♯3 with F4", "C4 with F4"]
}

fn story_of_middles(tab: BrowserTab) -> List<Text> {
  tab.texts(css(".summary h2, .pictures, .seams, .ledger"))
}

fn state_of_octave(tab: BrowserTab) -> List<Text> {
  tab.texts(css(".summary p, .summary dl > div:last-child > *"))
}

test "testing every unison sets the octave, and changes nothing that's said of the middle strings" {
  set_time_limit(240s)
  var octave = Session(neglected(7))
  octave.set_strip(true)
  for note in usual_order { _ = octave.grade(note, note.usual_reference()) }

  tab = open_at(Sitting { session: octave, note: :f4 })
  tab.click("Debrief")
  expect state_of_octave(tab) == ["The middle strings are set", "Clean unisons", "0 of 13"]
  before = story_of_middles(tab)
  tab.click("Bench")
  tab.press("n")
  expect tab.is_visible("F3, left pin")
  for button in ["Mute F3 left string", "Mute F3 right string", "Test the unison"] {
    tab.click(button)
  }

  expect tab.has_text(css(".outcome"), "F3's unison is off")
  for note in Note.all[1..] {
    tab.press("n")
    expect tab.is_visible("{note.label}, left pin")
    _ = tune_unison_as_told(tab)
  }

  tab.press("n")
  expect state_of_octave(tab) == ["The octave is set", "Clean unisons", "12 of 13"]
  expect before.size == 4 and story_of_middles(tab) == before
}

test "pressing things at random never breaks the page" {
  set_time_limit(120s)
  tab = open_at(Sitting { session: branching(), note: :d_sharp4 })
  tab.run_random_steps(120)
}

test "both screens fit a phone, where the piano scrolls to the note in hand" {
  tab = open_at(Sitting { session: branching(), note: :a3 })
  tab.resize(360, 740)
  tab.click("Next: D♯4")
  wait(1s)
  expect 0.0 < tab.bounding_box("D♯4 middle pin").x < 330.0
  expect not tab.overflows_horizontally(css("html"))
  tab.click("Debrief")
  expect not tab.overflows_horizontally(css("html"))
}

fn depth_of_lever(tab: BrowserTab) -> F64 {
  tab.bounding_box("Settle").y - tab.bounding_box(css("h1")).y
}

test "new advice doesn't move the lever's buttons" {
  tab = open_tab("/")
  tab.resize(each(360, 900, 1280), 800)
  before = depth_of_lever(tab)
  tab.click("Lay the felt strip")
  expect depth_of_lever(tab) == before
}

test "saying why a note can't be graded doesn't make its card grow" {
  tab = open_at(Sitting { session: graded([(:a3, :fork, 0), (:d4, :note(:a3), 0)]), note: :f3 })
  tab.resize(each(360, 740, 1280), 800)
  before = tab.bounding_box(css(".job")).height
  for note in ["A3", "F3"] {
    tab.click("Mute {note} middle string")
    expect tab.bounding_box(css(".job")).height == before
  }
}

test "the page can be reloaded while the real loudspeaker is sounding" {
  tab = open_tab("/")
  tab.click("Play A3")
  expect tab.is_visible("Turn sound off")
  tab.reload()
  expect tab.is_visible("Turn sound on")
}
