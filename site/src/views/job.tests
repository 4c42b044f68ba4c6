import json
import test_tabs { BrowserTab, css, open_blank_tab, open_tab, wait }
import ../browsing { grade_note, open_a3, open_at, open_d4 }
import ../rules/notes { Note }
import ../rules/piano { Side, Wire }
import ../rules/pin { Pin }
import ../rules/samples { graded, piano_with }
import ../rules/session { Session }
import ../rules/sitting { Sitting }

with test_tabs

fn advice(tab: BrowserTab) -> List<Text> { tab.texts(css(".advice p")) }

fn result(tab: BrowserTab) -> List<Text> { tab.texts(css(".verdict, .result dd")) }

test "a first note, from the felt strip to its grade" {
  tab = open_a3()
  tab.click("Felt strip")
  expect advice(tab)[0] == "Mute the outer strings."
  tab.click("Lay the felt strip")
  expect advice(tab)[0] == "Raise the pitch with the lever."
  for _ in 0..6 { tab.click("Raise 1.0¢") }
  expect advice(tab)[0] == "Now settle the pin."
  tab.click("Settle")
  for _ in 0..3 { tab.click("Raise 0.1¢") }
  tab.click("Settle")
  expect advice(tab)[0] == "That's clean, and the pin is settled."
  grade_note(tab)
  expect result(tab) == ["Clean", "0.0¢", "−0.2¢", "−0.2¢"]
  expect tab.is_visible("The middle pin held under the test blow.")
    and tab.is_visible("1 of 13 notes graded")
  tab.click("Next: D4")
  expect tab.texts(css(".job h2")) == ["Tune D4 from A3"]
}

test "a pin that's graded while twisted springs back first, and there's no second try" {
  tab = open_a3()
  for _ in 0..6 { tab.click("Raise 1.0¢") }
  tab.click("Test blow and grade")
  tab.double_click("Grade it")
  tab.reload()
  expect result(tab) == ["Off", "0.0¢", "−2.0¢", "−2.0¢"]
  expect tab.is_visible("The middle pin wasn't settled, and the test blow knocked it 2.0¢ flat.")
  expect tab.texts(css(".rate, .mark")) == ["0.51", "Off"]
  expect not tab.is_visible("Test blow and grade")
}

test "a note inherits from the reference that she chose" {
  session = graded([(:a3, :fork, 12), (:d4, :note(:a3), -9)])
  tab = open_at(Sitting { session, note: :f3 })
  expect tab.texts(css(".references [aria-pressed=true]")) == ["A3"]
  tab.click("Tune from D4")
  expect tab.texts(css(".references [aria-pressed=true]")) == ["D4"]
  tab.click("G3 middle pin")
  tab.click("F3 middle pin")
  expect tab.texts(css(".job h2, .scope h2")) == ["Tune F3 from D4", "F3 with D4"]
  tab.click("Lower 1.0¢")
  tab.click("Settle")
  grade_note(tab)
  expect result(tab) == ["Clean", "−0.9¢", "+0.1¢", "−0.8¢"]
}

test "a note that she puts aside is still graded from the reference that she tuned it from" {
  tab = open_at(Sitting { session: graded([(:a3, :fork, 0)]), note: :f3 })
  for button in ["Raise 0.1¢", "Settle"] { tab.click(button) }
  expect tab.texts(css(".job h2, .advice strong"))
    == ["Tune F3 from A3", "That's clean, and the pin is settled."]

  // C4 is F3's usual reference, and she leaves it 1.5 cents sharp.
  for button in ["C4 middle pin", "Raise 1.0¢", "Raise 1.0¢", "Settle"] { tab.click(button) }
  grade_note(tab)
  tab.click("F3 middle pin")
  grade_note(tab)

  expect tab.texts(css(".job h2")) == ["F3, from A3"]
  expect result(tab) == ["Clean", "0.0¢", "+0.1¢", "+0.1¢"]
}

test "grading an untouched note has to be confirmed" {
  tab = open_a3()
  tab.click("Test blow and grade")
  tab.press("escape")
  expect tab.is_visible("0 of 13 notes graded")
  grade_note(tab)
  expect result(tab) == ["Off", "0.0¢", "−6.0¢", "−6.0¢"]
}

test "two tabs that grade the same note give it one grade" {
  tab = open_a3()
  other = open_tab("/")
  tab.click("Test blow and grade")
  other.click("Raise 1.0¢")
  other.click("Settle")
  grade_note(other)
  tab.click("Grade it")
  expect result(tab) == ["Off", "0.0¢", "−5.2¢", "−5.2¢"] and result(other) == result(tab)
  expect tab.is_visible("1 of 13 notes graded")
}

test "agreeing to grade a note doesn't grade it on a piano that another tab has started since" {
  tab = open_a3()
  other = open_tab("/")
  tab.click("Test blow and grade")
  for button in ["New piano", "Start again"] { other.click(button) }
  tab.click("Grade it")
  expect other.is_visible("0 of 13 notes graded")
}

test "a note can't be graded while it's muted, or has no reference" {
  tab = open_a3()
  tab.click("Mute A3 middle string")
  expect tab.is_disabled("Test blow and grade")
  tab.click("Take out that mute")
  expect not tab.is_disabled("Test blow and grade")
  tab.click("B3 middle pin")
  expect tab.is_disabled("Test blow and grade")
  tab.click("Go to a note that's ready")
  expect tab.texts(css(".job h2")) == ["Tune A3 from the fork"]
}

test "a note can't be graded against a string that's muted" {
  tab = open_d4(a3: 15)
  for button in ["Mute A3 left string", "Mute A3 middle string"] { tab.click(button) }

  // She hears A3's left string, which is true, and D4 matches the aim exactly.
  expect tab.texts(css(".scope dd")) == ["0.83 wide", "0.83 wide"]
  expect tab.is_disabled("Test blow and grade")
  tab.press("g")
  expect not tab.is_visible("Grade it") and tab.is_visible("1 of 13 notes graded")
  tab.click("Take out that mute")
  expect tab.texts(css(".rate")) == ["0.07 to 0.83"] and not tab.is_disabled("Test blow and grade")
}

// D4 is true, and a fourth's aim is 1.6 cents wide of pure.
test "the coach says how the beats will change" {
  for (a3, expected) in [
    (-30, "The beats will slow down toward the aim."),
    (10, "The beats will speed up toward the aim."),
    (
      30,
      "It's on the wrong side of pure. The beats will slow to a stop, and then pick up toward the aim.",
    ),
  ] {
    tab = open_d4(a3: a3)
    expect advice(tab)[1] == expected
    tab.close()
  }
}

test "an outer string is tuned to the middle one, before a grade that says nothing of it" {
  tab = open_a3()
  tab.click("A3 left pin")
  tab.click("Take out that mute")
  expect tab.texts(css(".job h2, .scope h2, .advice strong"))
    == ["Tune the unison of A3", "Lower the pitch with the lever.", "A3 alone"]
  for _ in 0..6 { tab.click("Lower 1.0¢") }
  grade_note(tab)
  expect tab.texts(css(".remark")) == ["The middle pin held under the test blow."]
}

test "a grade's figures stand under the right words, and its color goes by the new error alone" {
  session = graded([(:a3, :fork, 12), (:d4, :note(:a3), 5), (:g3, :note(:d4), 5)])
  tab = open_at(Sitting { session, note: :d4 })
  expect tab.texts(css(".result dt, .result dd"))
    == ["Inherited from A3", "+1.2¢", "New here", "−0.7¢", "From true pitch", "+0.5¢"]
  expect tab.texts(css(".inherited dd, .fresh dd, .verdict.verdict-close"))
    == ["Close", "+1.2¢", "−0.7¢"]
  expect tab.texts(css(".key:has(.verdict-clean)")) == ["G3 Clean ? untested"]
}

// A3's middle pin is twisted a cent sharp, which brings it to the pitch of the left string.
fn twisted_unison() -> Sitting {
  var session = Session(piano_with([(:a3, -10)]))
  session.work_pin(:a3, :middle, :turn(10))
  session.set_mute(:a3, :left, false)
  Sitting { session, side: :left }
}

test "a unison isn't called clean until the middle pin is settled" {
  tab = open_at(twisted_unison())
  expect advice(tab)[0] == "Settle the middle pin first."
  tab.click("By ear")
  expect advice(tab)[0] == "Settle the middle pin first."
  for button in ["By ear", "A3 middle pin", "Settle", "A3 left pin"] { tab.click(button) }
  expect advice(tab)[0] == "That unison is clean."
  grade_note(tab)

  // The blow leaves them 0.2 cents apart.
  expect tab.texts(css(".progress, .rate")) == ["1 of 13 notes graded", "0.10"]
}

test "when an outer pin springs back, the grade says that it's the middle one that held" {
  tab = open_at(Sitting { session: Session(piano_with([])), side: :left })
  tab.click("Raise 1.0¢")
  grade_note(tab)
  expect tab.texts(css(".remark")) == ["The middle pin held under the test blow."]
}

test "on an outer pin, she's told that the reference's string is muted" {
  tab = open_d4()
  for button in ["Raise 0.1¢", "Settle", "Mute A3 middle string", "D4 left pin"] {
    tab.click(button)
  }

  expect tab.is_disabled("Test blow and grade")
  expect tab.has_text(css(".job"), "A3's middle string is muted.")
  tab.click("Mute A3 middle string")
  grade_note(tab)
  expect tab.is_visible("2 of 13 notes graded")
}

// D4 is tuned from A3, and B3 has no reference yet.
test "the page gives every reason that a note can't be graded, and none if it can" {
  set_time_limit(120s)
  note = each(Note.d4, Note.b3)
  (is_muted, is_a3_muted) = (each(false, true), each(false, true))
  var session = graded([(:a3, :fork, 0)])
  session.set_mute(note, :middle, is_muted)
  session.set_mute(:a3, :middle, is_a3_muted)
  tab = open_at(Sitting { session, note, side: each(Side.all) })

  var reasons = List<Text>()
  if note == :b3 { reasons.push("It has no reference.") }
  if is_muted { reasons.push("{note.label}'s middle string is muted.") }
  if note == :d4 and is_a3_muted { reasons.push("A3's middle string is muted.") }
  expect tab.is_disabled("Test blow and grade") == not reasons.is_empty()
  expect tab.texts(css(".obstacles"))
    == if reasons.is_empty() {
      []
    } else {
      ["{note.label} can't be graded yet. {reasons.join(" ")}"]
    }
}

// A phone's buttons are taller, so it's given a touch screen and pressed with a finger.
type Device = phone | laptop

fn open_on(device: Device) -> BrowserTab {
  tab = open_blank_tab()
  tab.set_frame_rate(4)
  if device == :phone {
    tab.add_touch_screen()
    tab.resize(360, 740)
  }

  tab.visit("/")
  tab
}

fn press_at(tab: BrowserTab, device: Device, target: Str, x: F64, y: F64) {
  if device == :phone {
    tab.finger_down(target, x, y)
    tab.finger_up()
  } else {
    tab.point_at(target, x, y)
    tab.pointer_down()
    tab.pointer_up()
  }
}

// The second press lands on whatever has taken the button's place by then. On a phone, "Test blow
// and grade" lies under the foot of a dialog's "Cancel".
fn press_twice(tab: BrowserTab, device: Device, button: Str, gap: Duration) {
  (box, page) = (tab.bounding_box(button), tab.bounding_box(css("html")))
  (x, y) = (box.width / 2.0, box.height - 5.0)
  press_at(tab, device, button, x, y)
  wait(gap)
  press_at(tab, device, css("html"), box.x + x, box.y - page.y + y)
}

test "a slow second press on New piano's Cancel grades nothing" {
  device = each(Device.all)
  tab = open_on(device)
  for key in ["m", "right"] { tab.press(key) }
  tab.click("New piano")
  press_twice(tab, device, "Cancel", 500ms)
  expect tab.texts(css(".progress, .twist p")) == ["0 of 13 notes graded", "Twisted 0.1¢ sharp"]
}

test "a slow second press on Next grades nothing" {
  device = each(Device.all)
  var session = graded([(:a3, :fork, 0)])
  session.work_pin(:d4, :middle, :turn(1))
  tab = open_on(device)
  tab.store(:unsent, "sitting", json.encode(Sitting { session }))
  press_twice(tab, device, "Next: D4", 600ms)
  expect tab.texts(css(".job hgroup *")) == ["1 of 13 notes graded", "Tune D4 from A3"]
}

test "the button asks before it grades a pin that she has moved, and Cancel leaves it twisted" {
  tab = open_a3()
  for button in ["Raise 0.1¢", "Test blow and grade"] { tab.click(button) }
  expect tab.texts(css("dialog h2")) == ["Grade A3?"]
  tab.click("Cancel")
  expect tab.texts(css(".progress, .twist p")) == ["0 of 13 notes graded", "Twisted 0.1¢ sharp"]
  grade_note(tab)
  expect result(tab) == ["Off", "0.0¢", "−6.0¢", "−6.0¢"]
  expect tab.is_visible("The middle pin wasn't settled, and the test blow knocked it 0.1¢ flat.")
  for button in ["Next: D4", "Test blow and grade"] { tab.click(button) }
  expect tab.texts(css("dialog h2")) == ["Grade D4 already?"]
}

const not_yet = "This string is near the middle one, but the three won't test clean yet."

// A3 is ungraded and true, and the lever is on its left pin.
fn open_unison(left: Wire, right: Wire) -> BrowserTab {
  var piano = piano_with([])
  piano.trichord(:a3).left = left
  piano.trichord(:a3).right = right
  open_at(Sitting { session: Session(piano), side: :left })
}

test "outer strings that are near the middle one, but not each other, aren't called clean" {
  tab = open_unison(Wire { pin: Pin(3, 20) }, Wire { pin: Pin(-3, 20) })
  expect advice(tab) == [not_yet, "Check the other outer string, or get this one closer."]
  tab.click("A3 right pin")
  expect advice(tab)[0] == not_yet
  for button in ["Raise 0.1¢", "Raise 0.1¢", "Raise 0.1¢", "Settle"] { tab.click(button) }
  expect advice(tab)[0] == "That unison is clean."
  tab.click("A3 left pin")
  expect advice(tab)[0] == "That unison is clean."
  grade_note(tab)
  tab.click("Test the unison")
  expect tab.texts(css(".outcome h3")) == ["A3's unison is clean, with a spread of 0.3¢."]
}

test "saying that the three won't test clean doesn't make the card grow" {
  tab = open_unison(Wire { pin: Pin(0, 20) }, Wire { pin: Pin(-40, 20), is_muted: true })
  tab.resize(each(360, 740, 1280), 800)
  expect advice(tab)[0] == not_yet
  before = tab.bounding_box(css(".job")).height
  tab.click("Raise 0.1¢")
  expect advice(tab)[0] == "Now settle the pin." and tab.bounding_box(css(".job")).height == before
}

test "a muted string counts toward a clean unison, at the pitch that a blow would leave" {
  (foot, twist, expected) =
    each((-40, 0, not_yet), (-10, 10, not_yet), (0, 0, "That unison is clean."))
  var pin = Pin(foot, 20)
  pin.turn(twist)
  tab = open_unison(Wire { pin: Pin(0, 20) }, Wire { pin, is_muted: true })
  expect advice(tab)[0] == expected
}

test "a string that was too far from a muted one is still tuned after the grade" {
  tab = open_unison(Wire { pin: Pin(3, 20) }, Wire { pin: Pin(-3, 20), is_muted: true })
  expect advice(tab)[0] == not_yet
  tab.click("Test blow and grade")
  expect tab.texts(css("dialog h2, dialog p")) == [
    "Grade A3 already?",
    "Its middle string is just as you found it, and a note is graded only once.",
  ]
  tab.click("Grade it")
  expect tab.texts(css(".coach p")) == [
    "Lower the pitch with the lever.",
    "The beats will slow down. Go on until they stand still.",
  ]
}

test "the other outer string has to be muted if it's over 0.3 cents out, by ear too" {
  tab = open_unison(Wire { pin: Pin(20, 20) }, Wire { pin: Pin(-4, 20) })
  if each(false, true) { tab.click("By ear") }
  expect advice(tab)
    == ["Mute the right string of A3.", "Tune one string at a time to the middle one."]
  expect tab.count(css(".advice button")) == 0
}

test "the other outer string may stay open if it's within 0.3 cents" {
  tab = open_unison(Wire { pin: Pin(20, 20) }, Wire { pin: Pin(-3, 20) })
  expect advice(tab)
    == ["Lower the pitch with the lever.", "Bring the beats to the pace of the aim."]
  tab.click("By ear")
  expect advice(tab)[0] == "Match the beats to the aim."
}

test "the coach and the bench have words for silence, a lone fork and a missing reference" {
  tab = open_a3(pitch: -40)
  expect advice(tab) == [
    "Raise the pitch with the lever.",
    "The beats will slow down. Go on until they stand still.",
  ]
  tab.click("Stop")
  expect advice(tab)[0] == "Press Play."
  expect tab.texts(css(".scope hgroup *"))
    == ["Nothing is playing", "Hold two keys, or a key and the fork."]
  tab.click("Sound the fork")
  expect tab.texts(css(".scope hgroup *, .scope dt, .scope dd"))
    == ["The fork alone", "One tone has nothing to beat with.", "Beats a second", "—"]
  tab.click("B3 middle pin")
  expect advice(tab)[0] == "There's nothing to tune this from yet."
}
