import json
import ./piano { Side }
import ./samples { sharp_a3, tested_a3 }
import ./session { Session }

fn outcome(session: Session) -> (Int, Verdict)? {
  session.unisons.get(:a3).map(it => (it.spread(), it.verdict()))
}

test "the verdict goes by the spread of all three strings" {
  expect outcome(tested_a3(17, 14)) == (3, :clean)
  expect outcome(tested_a3(19, 19)) == (4, :close)
  expect outcome(tested_a3(18, 12)) == (6, :close)
  expect outcome(tested_a3(15, 25)) == (10, :close)
  expect outcome(tested_a3(4, 15)) == (11, :off)

  // Outer strings at true pitch still disagree with their middle one.
  expect outcome(tested_a3(0, 0)) == (15, :off)
}

test "a test is refused, with no blow, if a string is muted or the note isn't graded" {
  var session = sharp_a3(15, 15)
  session.set_strip(false)
  session.set_mute(:a3, each(Side.all), true)
  session.work_pin(:a3, :left, :turn(10))
  session.work_pin(:d4, :left, :turn(10))
  before = copy session
  session.test_unison(:a3)
  session.test_unison(:d4)
  expect session == before
}

test "a stroke that changes no pitch leaves a result standing" {
  var session = tested_a3(250, 15)
  session.work_pin(:a3, :left, :turn(10))
  session.work_pin(:a3, :middle, :turn(10))
  session.work_pin(:a3, :right, :settle)
  expect outcome(session) == (235, :off)
}

test "turning a pin back doesn't bring a result back" {
  var session = tested_a3(17, 14)
  side = each(Side.left, Side.right)
  session.set_strip(each(false, true))
  session.work_pin(:a3, side, :turn(1))
  session.work_pin(:a3, side, :turn(-1))
  expect outcome(session) is none
}

test "a saved result is read only if it fits its pins, and its note is graded" {
  text = json.encode(tested_a3(17, 14))
  expect json.try_decode<Session>(text) == tested_a3(17, 14)
  ungraded = `["d4",{"inherited":0,"left":{"pitch":0,"sprang":0},"right":{"pitch":0,"sprang":0}}],`
  (right, wrong) = each(
    (`"inherited":15`, `"inherited":14`),
    (`{"pitch":17,"sprang":0}`, `{"pitch":16,"sprang":0}`),
    (`{"pitch":14,"sprang":0}`, `{"pitch":15,"sprang":0}`),
    (`{"pitch":17,"sprang":0}`, `{"pitch":17,"sprang":21}`),
    (`{"pitch":14,"sprang":0}`, `{"pitch":14,"sprang":-9223372036854775808}`),
    (`"foot":17`, `"foot":18`),
  )
  expect text.contains(right)
  expect json.try_decode<Session>(text.replace(right, wrong)) is none
  expect json.try_decode<Session>(text.replace(`"unisons":[`, `"unisons":[` + ungraded)) is none
}
