import test_tabs { BrowserTab, css }
import ../browsing { open_at, open_d4 }
import ../rules/notes { Note }
import ../rules/piano { Side, neglected }
import ../rules/samples { graded }
import ../rules/session { Session }
import ../rules/sitting { Sitting }

with test_tabs

fn readout(tab: BrowserTab) -> List<Text> {
  tab.texts(css(".scope h2, .scope hgroup p, .scope dd"))
}

// A3 is four cents flat in most of these. The rates were worked out apart from this code.
test "the figures are those of whichever keys are held" {
  tab = open_d4(a3: -40)
  expect readout(tab)
    == ["A3 with D4", "A fourth. Partials 4 and 3 meet.", "0.83 wide", "2.87 wide"]
  tab.click("Play G3")
  expect readout(tab)
    == ["G3 with D4", "A fifth. Partials 3 and 2 meet.", "0.58 narrow", "0.58 narrow"]
  tab.click("Play A3")
  expect readout(tab) == ["G3 with A3", "No low partials of these two meet.", "—"]
  tab.click("Sound the fork")
  expect readout(tab) == ["A3 with the fork", "An octave. Partials 2 and 1 meet.", "0.00", "1.02"]
}

test "a string counts only while it's open" {
  tab = open_d4(a3: -40)
  tab.click("Mute A3 left string")
  expect readout(tab)[1..] == ["3 beats are tangled together.", "0.83 wide", "0.83 to 2.87"]
  tab.click("Mute A3 middle string")
  expect readout(tab)[1..] == ["A fourth. Partials 4 and 3 meet.", "0.83 wide", "0.83 wide"]
  tab.click("Mute A3 left string")
  expect readout(tab)[1..] == ["One tone has nothing to beat with.", "0.00", "—"]
  tab.click("Mute D4 middle string")
  expect readout(tab)[1..] == ["Every string is muted.", "—"]
}

test "with all of one key muted, the other's strings beat as a unison" {
  tab = open_d4(a3: -40)
  tab.click("Mute A3 left string")
  expect readout(tab)[2..] == ["0.83 wide", "0.83 to 2.87"]
  tab.click("Mute D4 middle string")
  expect readout(tab) == ["A3 with D4", "A unison.", "0.00", "2.03"]
  for side in ["left", "middle"] { tab.click("Mute A3 {side} string") }
  expect readout(tab) == ["A3 with D4", "Every string is muted.", "—"]
}

test "holding a key whose strings are all muted doesn't change the rate" {
  tab = open_d4(a3: -40)
  key = each("E4", "B3")
  for button in ["Mute A3 left string", "Mute {key} middle string", "Play D4"] { tab.click(button) }
  expect tab.texts(css(".scope h2, .rate")) == ["A3 alone", "2.03"]
  tab.click("Play {key}")
  expect tab.texts(css(".scope h2, .rate")) == ["A3 with {key}", "2.03"]
}

fn figures_and_lane(tab: BrowserTab) -> (List<Text>, Text?) {
  (tab.texts(css(".scope :is(dt, dd), .trace text")), tab.attribute(css(".wanted"), "d"))
}

test "whatever else is held, a wholly muted key changes no figure, and not the aim's lane" {
  set_time_limit(120s)
  muted = each(Note.a3, Note.f4)
  var session = Session(neglected(1))
  for side in Side.all { session.set_mute(muted, side, true) }

  tab = open_at(Sitting { session })
  tab.click("Stop")
  others: List<Text> = Note.all.filter(it => it != muted).map(it => "Play {it.label}")
  for other in others + ["Sound the fork"] {
    tab.click(other)
    alone = figures_and_lane(tab)
    tab.click("Play {muted.label}")
    expect tab.has_text(css(".scope h2"), muted.label) and figures_and_lane(tab) == alone
    tab.click(other)
    by_itself = figures_and_lane(tab)
    tab.click("Play {muted.label}")
    expect figures_and_lane(tab) == by_itself
  }
}

test "by ear, she's given the aim, but not the rate, the frequencies or the way to turn" {
  tab = open_d4(a3: -40)
  given = css(".aim, .rate, .advice strong")
  expect tab.texts(given) == ["Lower the pitch with the lever.", "0.83 wide", "2.87 wide"]
  expect tab.has_text(css(".ladder"), "Hz")
  tab.click("By ear")
  tab.reload()
  expect tab.texts(given) == ["Match the beats to the aim.", "0.83 wide", "?"]
  expect not tab.has_text(css(".ladder"), "Hz")
}

test "a third key lets go of the oldest, even if it's wholly muted" {
  tab = open_at(Sitting { session: graded([(:a3, :fork, 0)]) })
  for button in ["Next: D4", "Mute E4 middle string"] { tab.click(button) }
  expect tab.texts(css(".scope h2, .rate")) == ["A3 with D4", "0.83 wide"]
  tab.click("Play E4")
  expect readout(tab) == ["D4 with E4", "One tone has nothing to beat with.", "0.00", "—"]
}

test "a minor third, a major sixth and an octave are named with their partials" {
  (key, words, figure) = each(
    ("G♯3", "A minor third. Partials 6 and 5 meet.", "9.93 narrow"),
    ("D4", "A major sixth. Partials 5 and 3 meet.", "7.57 wide"),
    ("F4", "An octave. Partials 4 and 2 meet.", "0.00"),
  )
  tab = open_at(Sitting { session: graded([]) })
  for button in ["Play F3", "Play {key}"] { tab.click(button) }
  expect readout(tab) == ["F3 with {key}", words, figure, figure]
}
