import test_tabs { BrowserTab, css, wait }
import ../browsing { open_a3, open_at, open_d4, open_debrief }
import ../rules/notes { Note }
import ../rules/overtones { Pitch, plain_overtone }
import ../rules/piano { Side, neglected }
import ../rules/samples { graded, octave_with, piano_with }
import ../rules/session { Session }
import ../rules/sitting { Sitting }

with test_tabs

fn readout(tab: BrowserTab) -> List<Text> {
  tab.texts(css(".scope h2, .scope hgroup p, .scope dd"))
}

// A3 is four cents flat in most of these. The rates were worked out apart from this code.
test "the figures are those of whichever keys are held" {
  tab = open_d4(a3: -40)
  expect readout(tab)
    == ["A3 with D4", "A fourth. Partials 4 and 3 meet.", "0.83 wide", "2.87 wide"]
  tab.click("Play G3")
  expect readout(tab)
    == ["G3 with D4", "A fifth. Partials 3 and 2 meet.", "0.58 narrow", "0.58 narrow"]
  tab.click("Play A3")
  expect readout(tab) == ["G3 with A3", "No low partials of these two meet.", "—"]
  tab.click("Sound the fork")
  expect readout(tab) == ["A3 with the fork", "An octave. Partials 2 and 1 meet.", "0.00", "1.02"]
}

test "a string counts only while it's open" {
  tab = open_d4(a3: -40)
  tab.click("Mute A3 left string")
  expect readout(tab)[1..] == ["3 beats are tangled together.", "0.83 wide", "0.83 to 2.87"]
  tab.click("Mute A3 middle string")
  expect readout(tab)[1..] == ["A fourth. Partials 4 and 3 meet.", "0.83 wide", "0.83 wide"]
  tab.click("Mute A3 left string")
  expect readout(tab)[1..] == ["One tone has nothing to beat with.", "0.00", "—"]
  tab.click("Mute D4 middle string")
  expect readout(tab)[1..] == ["Every string is muted.", "—"]
}

test "with all of one key muted, the other's strings beat as a unison" {
  tab = open_d4(a3: -40)
  tab.click("Mute A3 left string")
  expect readout(tab)[2..] == ["0.83 wide", "0.83 to 2.87"]
  tab.click("Mute D4 middle string")
  expect readout(tab) == ["A3 with D4", "A unison.", "0.00", "2.03"]
  for side in ["left", "middle"] { tab.click("Mute A3 {side} string") }
  expect readout(tab) == ["A3 with D4", "Every string is muted.", "—"]
}

test "holding a key whose strings are all muted doesn't change the rate" {
  tab = open_d4(a3: -40)
  key = each("E4", "B3")
  for button in ["Mute A3 left string", "Mute {key} middle string", "Play D4"] { tab.click(button) }
  expect tab.texts(css(".scope h2, .rate")) == ["A3 alone", "2.03"]
  tab.click("Play {key}")
  expect tab.texts(css(".scope h2, .rate")) == ["A3 with {key}", "2.03"]
}

fn figures_and_lane(tab: BrowserTab) -> (List<Text>, Text?) {
  (tab.texts(css(".scope :is(dt, dd), .trace text")), tab.attribute(css(".wanted"), "d"))
}

test "whatever else is held, a wholly muted key changes no figure, and not the aim's lane" {
  set_time_limit(120s)
  muted = each(Note.a3, Note.f4)
  var session = Session(neglected(1))
  for side in Side.all { session.set_mute(muted, side, true) }

  tab = open_at(Sitting { session })
  tab.click("Stop")
  others: List<Text> = Note.all.filter(it => it != muted).map(it => "Play {it.label}")
  for other in others + ["Sound the fork"] {
    tab.click(other)
    alone = figures_and_lane(tab)
    tab.click("Play {muted.label}")
    expect tab.has_text(css(".scope h2"), muted.label) and figures_and_lane(tab) == alone
    tab.click(other)
    by_itself = figures_and_lane(tab)
    tab.click("Play {muted.label}")
    expect figures_and_lane(tab) == by_itself
  }
}

test "tapping times the beat, until the pin is moved" {
  tab = open_d4(a3: -40)
  tab.click("Tap the beat")
  for _ in 0..4 {
    wait(1250ms)
    tab.click("Tap the beat")
  }

  expect tab.texts(css(".count p")) == ["You counted 4 beats in 5.0 s, which is 0.80 a second."]
  tab.click("Raise 0.1¢")
  expect tab.texts(css(".count p")) == ["Tap as each swell reaches the lamp, to time it yourself."]
  tab.click("Stop")
  expect tab.is_disabled("Tap the beat")
}

test "by ear, she's given the aim, but not the rate, the frequencies or the way to turn" {
  tab = open_d4(a3: -40)
  given = css(".aim, .rate, .advice strong")
  expect tab.texts(given) == ["Lower the pitch with the lever.", "0.83 wide", "2.87 wide"]
  expect tab.has_text(css(".ladder"), "Hz")
  tab.click("By ear")
  tab.reload()
  expect tab.texts(given) == ["Match the beats to the aim.", "0.83 wide", "?"]
  expect not tab.has_text(css(".ladder"), "Hz")
}

test "a count is of the strings that are sounding, and of no others" {
  tab = open_d4(a3: -40)
  tab.click("Tap the beat")
  tab.click("Mute C4 left string")
  expect tab.texts(css(".count p")) == ["Counting…"]
  tab.click("Stop")
  tab.press("t")
  expect tab.texts(css(".count p")) == ["Tap as each swell reaches the lamp, to time it yourself."]
}

fn count_after(tab: BrowserTab, gap: Duration) -> Text {
  wait(gap)
  tab.press("t")
  tab.texts(css(".count p"))[0]
}

test "a slow beat can be timed" {
  tab = open_a3(pitch: 3)
  expect [0s, 13.1s, 13.1s, 30s].map(gap => count_after(tab, gap)) == [
    "Counting…",
    "You counted 1 beat in 13.1 s, which is 0.08 a second.",
    "You counted 2 beats in 26.2 s, which is 0.08 a second.",
    "Counting…",
  ]
}

test "a count of a fast beat outlasts a gap of 7 seconds, but not one of 9" {
  tab = open_a3(pitch: -80)
  expect [0s, 7s, 9s].map(gap => count_after(tab, gap))
    == ["Counting…", "You counted 1 beat in 7.0 s, which is 0.14 a second.", "Counting…"]
}

// When A3's left string is open there are three beats. It agrees with the fork or with the middle
// string, so one of them stands still.
test "a count lasts for two of the fastest beat, but from 8 to 90 seconds" {
  set_time_limit(120s)
  pitch: Pitch = each(0, 1, -1, 3, -9, 10, -80)
  var session = Session(piano_with([(:a3, pitch)]))
  (is_muted, left) = each((true, 0), (false, 0), (false, pitch))
  session.set_mute(:a3, :left, is_muted)
  session.work_pin(:a3, :left, :turn(left))
  tab = open_at(Sitting { session })
  tab.set_frame_rate(1)
  fastest = (plain_overtone(:a3, pitch, 2) - 440.0).abs()
  seconds = if pitch == 0 { 90.0 } else { (2.0 / fastest).clamp(8.0, 90.0) }
  longest = Duration.from_ms((1000.0 * seconds).to_int_clamped(0, 90_000))
  tab.press("t")
  expect count_after(tab, longest - 50ms).starts_with("You counted 1 beat in")
  expect count_after(tab, longest + 50ms) == "Counting…"
}

// A3 and D4 are true, and beat 0.83 times a second.
fn open_by_ear() -> BrowserTab {
  open_at(Sitting { session: graded([(:a3, :fork, 0)]), note: :d4, is_by_ear: true })
}

test "counting again after a rest gives the same rate" {
  tab = open_by_ear()
  for rest in [0s, 6s] {
    expect count_after(tab, rest) == "Counting…"
    expect [1.2s, 1.2s, 1.2s, 1.2s, 1.2s].map(gap => count_after(tab, gap)).last()
      == "You counted 5 beats in 6.0 s, which is 0.83 a second."
  }
}

test "a tap may be late by half of the average gap, and no more" {
  (last_gap, expected) =
    each((1.5s, "You counted 3 beats in 3.5 s, which is 0.86 a second."), (1.6s, "Counting…"))
  tab = open_by_ear()
  expect [0s, 1s, 1s, last_gap].map(gap => count_after(tab, gap)).last() == expected
}

test "the help says what starts a new count" {
  tab = open_by_ear()
  tab.click("How to tune")
  expect tab.has_text(css(".help"), "A rest or a missed swell starts a new count.")
}

// The pair's name, both figures and the trace.
fn expect_beats_in_window(tab: BrowserTab, width: Int, height: Int) {
  for part in ["h2", ".aim", ".rate", ".trace"] {
    box = tab.bounding_box(css(".scope {part}"))
    expect 0.0 <= box.y and box.y + box.height <= F64(height)
    expect 0.0 <= box.x and box.x + box.width <= F64(width)
  }
}

test "Listen opens the bench with the beats in the window" {
  set_time_limit(120s)
  (width, height) = each((360, 740), (1280, 720))
  tab = open_debrief(octave_with([(:c4, 15)]))
  tab.resize(width, height)
  for (name, aim, rate) in [
    ("C4 with E4", "9.75 wide", "8.61 wide"),
    ("C4 with F4", "0.87 wide", "0.04 narrow"),
  ] {
    tab.click("Debrief")
    tab.click("Listen to {name}")
    expect tab.texts(css(".scope h2, .scope dd")) == [name, aim, rate]
    expect_beats_in_window(tab, width, height)
  }
}

// With the outer strings open the figures are at their longest, and a phone on its side has a
// window that's shorter than their panel.
test "every Listen shows its pair's beats, in a window of any shape" {
  set_time_limit(120s)
  (width, height) = each((320, 568), (740, 360), (900, 500), (1280, 500), (1920, 1080))
  var session = octave_with([(:c4, 15), (:f4, -250)])
  session.set_strip(false)
  tab = open_debrief(session)
  tab.resize(width, height)
  names = tab.texts(css(".seams b, .thirds b"))
  expect names.size == 12 and tab.count(css("button", text: "Listen")) == 12
  for name in names {
    tab.click("Listen to {name}")
    expect tab.texts(css(".scope h2")) == [name]
    expect_beats_in_window(tab, width, height)
    tab.click("Debrief")
  }
}

test "a third key lets go of the oldest, even if it's wholly muted" {
  tab = open_at(Sitting { session: graded([(:a3, :fork, 0)]) })
  for button in ["Next: D4", "Mute E4 middle string"] { tab.click(button) }
  expect tab.texts(css(".scope h2, .rate")) == ["A3 with D4", "0.83 wide"]
  tab.click("Play E4")
  expect readout(tab) == ["D4 with E4", "One tone has nothing to beat with.", "0.00", "—"]
}

test "a rest straight after the first tap is counted as a beat" {
  tab = open_d4()
  expect [0s, 6s, 1.2s].map(gap => count_after(tab, gap)).last()
    == "You counted 2 beats in 7.2 s, which is 0.28 a second."
}

test "a minor third, a major sixth and an octave are named with their partials" {
  (key, words, figure) = each(
    ("G♯3", "A minor third. Partials 6 and 5 meet.", "9.93 narrow"),
    ("D4", "A major sixth. Partials 5 and 3 meet.", "7.57 wide"),
    ("F4", "An octave. Partials 4 and 2 meet.", "0.00"),
  )
  tab = open_at(Sitting { session: graded([]) })
  for button in ["Play F3", "Play {key}"] { tab.click(button) }
  expect readout(tab) == ["F3 with {key}", words, figure, figure]
}
