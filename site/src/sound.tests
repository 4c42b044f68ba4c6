import json
import test_tabs { BrowserTab, css }
import ./browsing { grade_note, open_a3, open_at, open_d4 }
import ./rules/notes { Note }
import ./rules/samples { graded, piano_with }
import ./rules/session { Session }
import ./rules/sitting { Sitting }

pub data FakeSpeaker {}

pub FakeSpeaker is Speaker {
  fn strike(self, _sines: [Sine], _is_hard: Bool) {}
  fn retune(self, _sines: [Sine]) {}
}

with test_tabs, Speaker = FakeSpeaker {}

fn struck() -> List<Sine> { Speaker.strike.calls.last()?.args.sines else [] }

test "the page is silent until she asks, and then plays only the open strings" {
  tab = open_d4()
  expect struck().is_empty()
  tab.click("Turn sound on")
  expect struck().size == 12
  tab.click("Mute D4 middle string")
  expect struck().size == 6
  tab.click("Stop")
  expect struck().is_empty()
}

test "turning a pin slides the pitch, and a hard blow strikes again" {
  tab = open_d4()
  tab.click("Turn sound on")
  strikes = Speaker.strike.calls.size
  tab.click("Raise 1.0¢")
  slid = Speaker.retune.calls.last()?.args.sines else []
  expect Speaker.strike.calls.size == strikes
  expect (slid[8].hertz - slid[3].hertz).to_fixed(2) == "1.34"
  tab.click("Hard blow")
  expect Speaker.strike.calls.last()?.args.is_hard == true
  expect (struck()[8].hertz - struck()[3].hertz).to_fixed(2) == "0.83"
}

test "adding the fork, or trading one open string for another, strikes the keys afresh" {
  tab = open_a3()
  for button in ["Turn sound on", "Sound the fork"] { tab.click(button) }
  expect struck().size == 6
  tab.click("Sound the fork")
  expect struck().size == 7
  var traded = Session(piano_with([(:a3, -60)]))
  traded.set_mute(:a3, :left, false)
  traded.set_mute(:a3, :middle, true)
  tab.store(:unsent, "sitting", json.encode(Sitting { session: traded }))
  expect struck().size == 7 and struck()[1].hertz.is_near(440.0, 1e-9)
}

test "a key turns the sound on, unless she has turned it off, and a hidden tab is silent" {
  tab = open_at(Sitting { session: graded([]) })
  tab.click("Play D4")
  expect struck().size == 12
  tab.hide()
  expect struck().is_empty()
  tab.show()
  expect struck().size == 12
  tab.click("Turn sound off")
  tab.click("Play G3")
  expect struck().is_empty()
}

test "the test blow is heard, at the pitch that it leaves" {
  tab = open_d4()
  tab.click("Turn sound on")
  tab.click("Raise 1.0¢")
  expect Speaker.strike.calls.last()?.args.is_hard == false
  grade_note(tab)
  expect Speaker.strike.calls.last()?.args.is_hard == true
  expect (struck()[8].hertz - struck()[3].hertz).to_fixed(2) == "0.83"
}

test "the test blow strikes the note that's graded, and not a pair that she was checking" {
  tab = open_d4()
  for button in ["Raise 1.0¢", "Play F3", "Play C4"] { tab.click(button) }
  grade_note(tab)

  expect Speaker.strike.calls.last()?.args.is_hard == true
  expect tab.texts(css(".scope h2")) == ["A3 with D4"]
}

test "whatever was held, any blow is heard on the note that it strikes" {
  tab = open_d4()
  for button in ["Turn sound on", "Raise 1.0¢", "Stop"] { tab.click(button) }
  keys: List<Text> = each([], ["A3"], ["D4"], ["F3", "C4"], ["G3", "D4"])
  for key in keys { tab.click("Play {key}") }
  if each(false, true) { grade_note(tab) } else { tab.click("Hard blow") }
  expect Speaker.strike.calls.last()?.args.is_hard == true
  expect struck().any(sine => sine.hertz.is_near(293.6636, 0.0001))
}

test "a unison's test is heard as a hard blow, unless it's refused" {
  tab = open_at(Sitting { session: graded([(:a3, :fork, 0)]), side: :left })
  tab.click("Turn sound on")
  tab.press("u")
  expect not Speaker.strike.calls.any(call => call.args.is_hard)
  tab.click("Felt strip")
  tab.press("u")
  expect Speaker.strike.calls.last()?.args.is_hard == true and struck().size == 18
}

fn seen_and_heard(tab: BrowserTab) -> (List<Text>, Text?, List<Sine>) {
  figures = tab.texts(css(".scope hgroup p, .rate, .ladder .meets, .ladder .hertz"))
  (figures, tab.attribute(css(".heard"), "d"), struck())
}

test "a wholly muted key changes nothing that's seen or heard of another" {
  muted = each(Note.all.filter(note => note != :a3))
  var session = graded([(:a3, :fork, -60)])
  session.set_mute(:a3, :left, false)
  session.set_mute(muted, :middle, true)
  tab = open_at(Sitting { session, side: :left })
  tab.click("Turn sound on")
  alone = seen_and_heard(tab)
  expect alone.2.size == 12

  // The sound is turned off and on so that the keys are struck afresh.
  for button in ["Play {muted.label}", "Turn sound off", "Turn sound on"] { tab.click(button) }
  expect seen_and_heard(tab) == alone
}
