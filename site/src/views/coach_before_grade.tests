import test_tabs { BrowserTab, css }
import ../browsing { grade_note, open_a3, open_at, open_d4 }
import ../rules/piano { Wire }
import ../rules/pin { Pin }
import ../rules/samples { piano_with }
import ../rules/session { Session }
import ../rules/sitting { Sitting }

with test_tabs

pub fn advice(tab: BrowserTab) -> List<Text> { tab.texts(css(".advice p")) }

// D4 is true, and a fourth's aim is 1.6 cents wide of pure.
test "the coach says how the beats will change" {
  for (a3, expected) in [
    (-30, "The beats will slow down toward the aim."),
    (10, "The beats will speed up toward the aim."),
    (
      30,
      "It's on the wrong side of pure. The beats will slow to a stop, and then pick up toward the aim.",
    ),
  ] {
    tab = open_d4(a3: a3)
    expect advice(tab)[1] == expected
    tab.close()
  }
}

test "the coach and the bench have words for silence, a lone fork and a missing reference" {
  tab = open_a3(pitch: -40)
  expect advice(tab) == [
    "Raise the pitch with the lever.",
    "The beats will slow down. Go on until they stand still.",
  ]
  tab.click("Stop")
  expect advice(tab)[0] == "Press Play."
  expect tab.texts(css(".scope hgroup *"))
    == ["Nothing is playing", "Hold two keys, or a key and the fork."]
  tab.click("Sound the fork")
  expect tab.texts(css(".scope hgroup *, .scope dt, .scope dd"))
    == ["The fork alone", "One tone has nothing to beat with.", "Beats a second", "—"]
  tab.click("B3 middle pin")
  expect advice(tab)[0] == "There's nothing to tune this from yet."
}

test "an outer string is tuned to the middle one, before a grade that says nothing of it" {
  tab = open_a3()
  tab.click("A3 left pin")
  tab.click("Take out that mute")
  expect tab.texts(css(".job h2, .scope h2, .advice strong"))
    == ["Tune the unison of A3", "Lower the pitch with the lever.", "A3 alone"]
  for _ in 0..6 { tab.click("Lower 1.0¢") }
  grade_note(tab)
  expect tab.texts(css(".remark")) == ["The middle pin held under the test blow."]
}

// A3's middle pin is twisted a cent sharp, which brings it to the pitch of the left string.
fn twisted_unison() -> Sitting {
  var session = Session(piano_with([(:a3, -10)]))
  session.work_pin(:a3, :middle, :turn(10))
  session.set_mute(:a3, :left, false)
  Sitting { session, side: :left }
}

test "a unison isn't called clean until the middle pin is settled" {
  tab = open_at(twisted_unison())
  expect advice(tab)[0] == "Settle the middle pin first."
  tab.click("By ear")
  expect advice(tab)[0] == "Settle the middle pin first."
  for button in ["By ear", "A3 middle pin", "Settle", "A3 left pin"] { tab.click(button) }
  expect advice(tab)[0] == "That unison is clean."
  grade_note(tab)

  // The blow leaves them 0.2 cents apart.
  expect tab.texts(css(".progress, .rate")) == ["1 of 13 notes graded", "0.10"]
}

const not_yet = "This string is near the middle one, but the three won't test clean yet."

// A3 is ungraded and true, and the lever is on its left pin.
fn open_unison(left: Wire, right: Wire) -> BrowserTab {
  var piano = piano_with([])
  piano.trichord(:a3).left = left
  piano.trichord(:a3).right = right
  open_at(Sitting { session: Session(piano), side: :left })
}

test "the other outer string has to be muted if it's over 0.3 cents out, by ear too" {
  tab = open_unison(Wire { pin: Pin(20, 20) }, Wire { pin: Pin(-4, 20) })
  if each(false, true) { tab.click("By ear") }
  expect advice(tab)
    == ["Mute the right string of A3.", "Tune one string at a time to the middle one."]
  expect tab.count(css(".advice button")) == 0
}

test "the other outer string may stay open if it's within 0.3 cents" {
  tab = open_unison(Wire { pin: Pin(20, 20) }, Wire { pin: Pin(-3, 20) })
  expect advice(tab)
    == ["Lower the pitch with the lever.", "Bring the beats to the pace of the aim."]
  tab.click("By ear")
  expect advice(tab)[0] == "Match the beats to the aim."
}

test "outer strings that are near the middle one, but not each other, aren't called clean" {
  tab = open_unison(Wire { pin: Pin(3, 20) }, Wire { pin: Pin(-3, 20) })
  expect advice(tab) == [not_yet, "Check the other outer string, or get this one closer."]
  tab.click("A3 right pin")
  expect advice(tab)[0] == not_yet
  for button in ["Raise 0.1¢", "Raise 0.1¢", "Raise 0.1¢", "Settle"] { tab.click(button) }
  expect advice(tab)[0] == "That unison is clean."
  tab.click("A3 left pin")
  expect advice(tab)[0] == "That unison is clean."
  grade_note(tab)
  tab.click("Test the unison")
  expect tab.texts(css(".outcome h3")) == ["A3's unison is clean, with a spread of 0.3¢."]
}

test "saying that the three won't test clean doesn't make the card grow" {
  tab = open_unison(Wire { pin: Pin(0, 20) }, Wire { pin: Pin(-40, 20), is_muted: true })
  tab.resize(each(360, 740, 1280), 800)
  expect advice(tab)[0] == not_yet
  before = tab.bounding_box(css(".job")).height
  tab.click("Raise 0.1¢")
  expect advice(tab)[0] == "Now settle the pin." and tab.bounding_box(css(".job")).height == before
}

test "a muted string counts toward a clean unison, at the pitch that a blow would leave" {
  (foot, twist, expected) =
    each((-40, 0, not_yet), (-10, 10, not_yet), (0, 0, "That unison is clean."))
  var pin = Pin(foot, 20)
  pin.turn(twist)
  tab = open_unison(Wire { pin: Pin(0, 20) }, Wire { pin, is_muted: true })
  expect advice(tab)[0] == expected
}

test "a string that was too far from a muted one is still tuned after the grade" {
  tab = open_unison(Wire { pin: Pin(3, 20) }, Wire { pin: Pin(-3, 20), is_muted: true })
  expect advice(tab)[0] == not_yet
  tab.click("Test blow and grade")
  expect tab.texts(css("dialog h2, dialog p")) == [
    "Grade A3 already?",
    "Its middle string is just as you found it, and a note is graded only once.",
  ]
  tab.click("Grade it")
  expect tab.texts(css(".coach p")) == [
    "Lower the pitch with the lever.",
    "The beats will slow down. Go on until they stand still.",
  ]
}
