import test_tabs { BrowserTab, css, wait }
import ./browsing { open_a3, open_at, open_d4 }
import ./rules/overtones { Pitch, plain_overtone }
import ./rules/samples { graded, piano_with }
import ./rules/session { Session }
import ./rules/sitting { Sitting }

with test_tabs

test "tapping times the beat, until the pin is moved" {
  tab = open_d4(a3: -40)
  tab.click("Tap the beat")
  for _ in 0..4 {
    wait(1250ms)
    tab.click("Tap the beat")
  }

  expect tab.texts(css(".count p")) == ["You counted 4 beats in 5.0 s, which is 0.80 a second."]
  tab.click("Raise 0.1¢")
  expect tab.texts(css(".count p")) == ["Tap as each swell reaches the lamp, to time it yourself."]
  tab.click("Stop")
  expect tab.is_disabled("Tap the beat")
}

test "a count is of the strings that are sounding, and of no others" {
  tab = open_d4(a3: -40)
  tab.click("Tap the beat")
  tab.click("Mute C4 left string")
  expect tab.texts(css(".count p")) == ["Counting…"]
  tab.click("Stop")
  tab.press("t")
  expect tab.texts(css(".count p")) == ["Tap as each swell reaches the lamp, to time it yourself."]
}

fn count_after(tab: BrowserTab, gap: Duration) -> Text {
  wait(gap)
  tab.press("t")
  tab.texts(css(".count p"))[0]
}

test "a slow beat can be timed" {
  tab = open_a3(pitch: 3)
  expect [0s, 13.1s, 13.1s, 30s].map(gap => count_after(tab, gap)) == [
    "Counting…",
    "You counted 1 beat in 13.1 s, which is 0.08 a second.",
    "You counted 2 beats in 26.2 s, which is 0.08 a second.",
    "Counting…",
  ]
}

test "a count of a fast beat outlasts a gap of 7 seconds, but not one of 9" {
  tab = open_a3(pitch: -80)
  expect [0s, 7s, 9s].map(gap => count_after(tab, gap))
    == ["Counting…", "You counted 1 beat in 7.0 s, which is 0.14 a second.", "Counting…"]
}

// When A3's left string is open there are three beats. It agrees with the fork or with the middle
// string, so one of them stands still.
test "a count lasts for two of the fastest beat, but from 8 to 90 seconds" {
  set_time_limit(120s)
  pitch: Pitch = each(0, 1, -1, 3, -9, 10, -80)
  var session = Session(piano_with([(:a3, pitch)]))
  (is_muted, left) = each((true, 0), (false, 0), (false, pitch))
  session.set_mute(:a3, :left, is_muted)
  session.work_pin(:a3, :left, :turn(left))
  tab = open_at(Sitting { session })
  tab.set_frame_rate(1)
  fastest = (plain_overtone(:a3, pitch, 2) - 440.0).abs()
  seconds = if pitch == 0 { 90.0 } else { (2.0 / fastest).clamp(8.0, 90.0) }
  longest = Duration.from_ms((1000.0 * seconds).to_int_clamped(0, 90_000))
  tab.press("t")
  expect count_after(tab, longest - 50ms).starts_with("You counted 1 beat in")
  expect count_after(tab, longest + 50ms) == "Counting…"
}

// A3 and D4 are true, and beat 0.83 times a second.
fn open_by_ear() -> BrowserTab {
  open_at(Sitting { session: graded([(:a3, :fork, 0)]), note: :d4, is_by_ear: true })
}

test "counting again after a rest gives the same rate" {
  tab = open_by_ear()
  for rest in [0s, 6s] {
    expect count_after(tab, rest) == "Counting…"
    expect [1.2s, 1.2s, 1.2s, 1.2s, 1.2s].map(gap => count_after(tab, gap)).last()
      == "You counted 5 beats in 6.0 s, which is 0.83 a second."
  }
}

test "a tap may be late by half of the average gap, and no more" {
  (last_gap, expected) =
    each((1.5s, "You counted 3 beats in 3.5 s, which is 0.86 a second."), (1.6s, "Counting…"))
  tab = open_by_ear()
  expect [0s, 1s, 1s, last_gap].map(gap => count_after(tab, gap)).last() == expected
}

test "a rest straight after the first tap is counted as a beat" {
  tab = open_d4()
  expect [0s, 6s, 1.2s].map(gap => count_after(tab, gap)).last()
    == "You counted 2 beats in 7.2 s, which is 0.28 a second."
}

test "the help says what starts a new count" {
  tab = open_by_ear()
  tab.click("How to tune")
  expect tab.has_text(css(".help"), "A rest or a missed swell starts a new count.")
}
