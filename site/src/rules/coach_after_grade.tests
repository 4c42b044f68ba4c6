import ./overtones { Pitch }
import ./pin { Turn }
import ./samples { sharp_a3, tested_a3 }

fn advice_for(sitting: Sitting) -> AdviceAfterGrade? { advise(sitting, sitting.keys_to_play()) }

test "a string that's near the middle one is still turned if it's too far from the other" {
  var session = sharp_a3(18, 12)
  session.set_mute(:a3, :left, true)
  expect advice_for(Sitting { session, side: :right }) == :raise
  session.set_mute(:a3, :left, false)
  session.set_mute(:a3, :right, true)
  expect advice_for(Sitting { session, side: :left }) == :lower
}

test "the coach doesn't say to test while the other pin is twisted" {
  var session = sharp_a3(15, 25)
  session.work_pin(:a3, :right, :turn(-10))
  expect advice_for(Sitting { session, side: :left }) == :change_pin(:right)
}

test "the coach moves on from a clean result, and offers to better any other" {
  expect advice_for(Sitting { session: tested_a3(17, 14), side: :left }) == :move_on
  expect advice_for(Sitting { session: tested_a3(19, 14), side: :left }) == :mute(:right)
}

test "from any pitches, twists and mutes, doing as the coach says ends in a clean result" (
  pitches: (Pitch, Pitch),
  turns: (Turn, Turn),
  muted: List<Side>,
  is_on_left: Bool,
) {
  var sitting = Sitting { session: sharp_a3(pitches.0, pitches.1) }
  sitting.work_pin(:a3, :left, :turn(turns.0))
  sitting.work_pin(:a3, :right, :turn(turns.1))
  for side in muted { sitting.session.set_mute(:a3, side, true) }
  sitting.move_lever(:a3, if is_on_left { :left } else { :right })
  for _ in 0..1100 {
    given = advice_for(sitting) else break
    if given == :move_on { break }
    sitting = obeyed(sitting, given) else break
  }

  expect sitting.session.unisons.get(:a3)?.verdict() == :clean
}
