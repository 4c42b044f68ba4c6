import test_tabs { BrowserTab, css, open_blank_tab, open_tab }
import ./browsing { grade_note, open_at, open_saved }
import ./rules/piano { Side }
import ./rules/samples { graded, octave_with, repeating }

with test_tabs

fn lever(tab: BrowserTab) -> Text? { tab.attribute(css(".pin[aria-pressed=true]"), "aria-label") }

fn held_keys(tab: BrowserTab) -> List<Text> { tab.texts(css(".key[aria-pressed=true] .name")) }

test "the mutes and the lever are where they were after a reload" {
  tab = open_tab("/")
  tab.click("Mute C4 right string")
  tab.click("E4 left pin")
  tab.reload()
  expect lever(tab) == "E4 left pin"
  expect tab.attribute(css(".string[aria-pressed=true]"), "aria-label") == "Mute C4 right string"
}

test "work that an earlier version saved is carried on, until she asks for a new piano" {
  tab = open_blank_tab()
  tab.store(:local, "sitting", json.encode(Sitting { session: graded([(:a3, :fork, 7)]) }))
  tab.visit("/")
  tab.click("Next: D4")
  tab.reload()
  expect tab.texts(css(".job hgroup *")) == ["1 of 13 notes graded", "Tune D4 from A3"]
  for button in ["New piano", "Start again"] { tab.click(button) }
  tab.reload()
  expect tab.is_visible("0 of 13 notes graded")
}

fn earlier_wire(pitch: Int, is_muted: Bool) -> Text {
  pin = json.fill(`{"pitch":?,"foot":?,"grip":20,"found_at":?}`, pitch, pitch, pitch)
  `{"pin":` + pin + `,"is_muted":` + "{is_muted}" + `}`
}

// Five grades, as the page saved them before unisons could be tested. A3 has a gap of 3 cents.
pub fn saved_with_a_gap() -> Text {
  var trichords = List<Text>()
  for at, pitch in [0, 0, 5, 0, 15, 0, 0, -2, 0, 12, 0, 0, 0] {
    left = if at == 4 { earlier_wire(45, false) } else { earlier_wire(0, true) }
    right = if at == 4 { earlier_wire(5, false) } else { earlier_wire(0, true) }
    middle = earlier_wire(pitch, false)
    trichords.push(`{"left":` + left + `,"middle":` + middle + `,"right":` + right + `}`)
  }

  `{"session":{"piano":{"trichords":[`
    + trichords.join(",")
    + `]},"grades":[`
    + `{"note":"a3","reference":"fork","error":15,"inherited":0,"sprang":0,"unison_gap":30},`
    + `{"note":"d4","reference":{"note":"a3"},"error":12,"inherited":15,"sprang":0},`
    + `{"note":"g3","reference":{"note":"d4"},"error":5,"inherited":12,"sprang":0},`
    + `{"note":"c4","reference":{"note":"g3"},"error":-2,"inherited":5,"sprang":0},`
    + `{"note":"f3","reference":{"note":"c4"},"error":0,"inherited":-2,"sprang":0}]},`
    + `"note":"a3","side":"middle","chosen_references":[],"is_by_ear":false}`
}

test "grades that were saved with a unison gap are all still there" {
  tab = open_saved(saved_with_a_gap())
  expect tab.texts(css(".mark")) == ["Clean", "Close", "Off", "Close", "Clean"]
}

test "what's played follows the lever, unless nothing is being played" {
  tab = open_at(Sitting { session: graded([(:a3, :fork, 0)]) })
  tab.click("D4 middle pin")
  expect held_keys(tab) == ["A3", "D4"]
  tab.click("D4 left pin")
  expect held_keys(tab) == ["D4"]
  tab.click("Play D4")
  tab.click("E4 middle pin")
  expect held_keys(tab).is_empty()
}

test "N goes to an ungraded note before any unison" {
  tab = open_at(Sitting { session: graded([(:a3, :fork, 0)]), side: :left })
  tab.press("n")
  expect lever(tab) == "D4 middle pin"
}

test "once every note is graded, Next goes to the lowest untested unison, and then the debrief" {
  var octave = octave_with(repeating([15]))
  octave.set_strip(false)
  for other in Note.all.filter(it => it is not (:g3 | :d4)) { octave.test_unison(other) }

  tab = open_at(Sitting { session: octave, note: :c4 })
  tab.click("Next: G3's unison")
  expect lever(tab) == "G3 left pin"
  for key in ["u", "n"] { tab.press(key) }
  expect lever(tab) == "D4 left pin"
  for button in ["Test the unison", "F3 right pin", "Raise 0.1¢", "Next: F3's unison"] {
    tab.click(button)
  }

  expect lever(tab) == "F3 left pin"
  for button in ["Test the unison", "See the debrief"] { tab.click(button) }
  expect tab.is_visible("Every grade")
}

test "a saved sitting whose grades break the rules is set aside" {
  text =
    json.encode(Sitting { session: graded([(:a3, :fork, 7), (:d4, :note(:a3), 9)]), note: :c4 })
  tab = open_tab("/")
  tab.store(:unsent, "sitting", text)
  tab.reload()
  expect lever(tab) == "C4 middle pin"

  tab.store(:unsent, "sitting", text.replace(`"inherited":7`, `"inherited":0`))
  tab.reload()
  expect lever(tab) == "A3 middle pin"
}

test "a saved grade that couldn't have been given is set aside" {
  text =
    json.encode(Sitting { session: graded([(:a3, :fork, 0), (:d4, :note(:a3), 9)]), note: :d4 })
  (right, wrong) = each(
    (`"sprang":0`, `"sprang":-9223372036854775808`),
    (`"reference":{"note":"a3"}`, `"reference":"fork"`),
  )
  expect text.contains(right)
  expect open_saved(text.replace(right, wrong)).is_visible("0 of 13 notes graded")
}

test "she's told when her saved work can't be read, and not otherwise" {
  warning = "Your saved work couldn't be read, so it has been set aside."
  tab = open_tab("/")
  expect not tab.is_visible(warning)
  tab.store(:unsent, "sitting", "[")
  tab.reload()
  expect tab.is_visible(warning)
  tab.click("Felt strip")
  expect not tab.is_visible(warning)
}

type Work = turn(Side) | mute | move_on | choose | grade | start_again

const all_work: List<Work> = [
  :turn(:left), :turn(:middle), :turn(:right), :mute, :move_on, :choose, :grade, :start_again,
]

fn after(take sitting: Sitting, work: Work) -> Sitting {
  match work {
    :turn(side) => sitting.work_pin(:f3, side, :turn(1))
    :mute => sitting.session.set_mute(:f3, :left, false)
    :move_on => sitting.move_lever(:g3, :middle)
    :choose => sitting.chosen_references[:f3] = :note(:d4)
    :grade => _ = sitting.session.grade(:f3, :note(:a3))
    :start_again => sitting.session = graded([(:a3, :fork, 9)])
  }

  sitting
}

// A tab that was frozen doesn't hear of another's work.
test "an answer can't change a sitting that she wasn't asked about" {
  set_time_limit(120s)
  (work, is_heard) = (each(all_work), each(true, false))
  (question, answer) = each(("Test blow and grade", "Grade it"), ("New piano", "Start again"))
  seen = Sitting { session: graded([(:a3, :fork, 0), (:d4, :note(:a3), 4)]), note: :f3 }
  tab = open_at(seen)
  tab.click(question)
  theirs = json.encode(after(seen, work))
  tab.store(:unsent, "sitting", theirs, is_heard: is_heard)
  tab.click(answer)
  expect tab.stored(:unsent, "sitting") == theirs
  expect tab.is_visible("The piano changed meanwhile, so nothing was done.")

  // She's looking at their sitting now, so asking again works.
  for button in ["New piano", "Start again"] { tab.click(button) }
  expect tab.is_visible("0 of 13 notes graded")
}

test "she can grade a note and start again while nothing can be saved" {
  tab = open_tab("/")
  tab.set_storage_full(true)
  tab.click("Raise 1.0¢")
  grade_note(tab)
  expect tab.is_visible("1 of 13 notes graded")
  for button in ["New piano", "Start again"] { tab.click(button) }
  expect tab.is_visible("0 of 13 notes graded")
}

test "after another tab's work, the page shows what a fresh one would" {
  seen = Sitting { session: graded([(:a3, :fork, 0), (:d4, :note(:a3), 4)]), note: :f3 }
  tab = open_at(seen)
  tab.click("Hard blow")
  tab.store(:unsent, "sitting", json.encode(after(seen, each(all_work))))
  expect tab.screen() == open_tab("/").screen()
}
