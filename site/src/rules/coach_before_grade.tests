import ./piano { neglected }
import ./pin { Pin, Turn }
import ./samples { graded, piano_with }
import ./session { Session }

// Does as the coach says until it has no more to say about this string.
fn obey(edit sitting: Sitting, step: Turn = 2) {
  for _ in 0..300 {
    advice = advise(sitting, sitting.keys_to_play()) else break
    match advice {
      :unmute(note, side) => sitting.session.set_mute(note, side, false)
      :mute_outer_strings => sitting.session.set_strip(true)
      :mute_other_string(note, side) => sitting.session.set_mute(note, side, true)
      :raise => sitting.session.work_pin(sitting.note, sitting.side, :turn(step))
      :lower => sitting.session.work_pin(sitting.note, sitting.side, :turn(-step))
      :settle => sitting.session.work_pin(sitting.note, sitting.side, :settle)
      :near_middle => {
        strings = sitting.session.piano.trichord(sitting.note)
        gap = strings.middle.pin.pitch - strings.wire(sitting.side).pin.pitch

        // If this string can get no closer, it's the other one that needs work.
        if gap == 0 { return }
        sitting.session.work_pin(sitting.note, sitting.side, :turn(gap))
      }
      :ready_to_grade | :unison_is_clean => return
      else => break
    }
  }

  panic("the coach never said that the string was ready")
}

test "doing as the coach says tunes every note and unison of any piano cleanly" (seed: Int) {
  var sitting = Sitting { session: Session(neglected(seed)) }
  while sitting.session.next_note() is some(note) {
    for side in [Side.middle, Side.left, Side.right] {
      sitting.move_lever(note, side)
      obey(edit sitting)
    }

    expect advise(sitting, sitting.keys_to_play()) == :unison_is_clean
    grade = sitting.session.grade(note, note.usual_reference())
    expect grade.verdict() == :clean and grade.sprang == 0
    for side in Side.all {
      expect (sitting.session.piano.wire(note, side).pin.pitch - grade.error).abs() <= 3
    }

    sitting.session.open_strings(note)
    sitting.session.test_unison(note)
    expect sitting.session.unisons.get(note)?.verdict() == :clean
  }
}

// A new piano's A3 is from 3 to 8 cents out, either way.
test "README.md's example ends in a clean grade, whatever A3's pitch and grip" {
  var piano = piano_with([])
  piano.trichord(:a3).middle.pin = Pin(each(-1, 1) * each(30..=80), each(10..=40))
  var sitting = Sitting { session: Session(piano) }
  first = advise(sitting, sitting.keys_to_play())
  expect first is some(:raise | :lower)
  while advise(sitting, sitting.keys_to_play()) == first {
    sitting.work_pin(:a3, :middle, :turn(if first == :raise { 10 } else { -10 }))
  }

  obey(edit sitting, step: 1)
  grade = sitting.session.grade(:a3, :fork)
  expect grade.verdict() == :clean and grade.sprang == 0
}

test "the coach steers toward the reference, since that's all that she can hear" {
  sitting = Sitting { session: graded([(:a3, :fork, 30)]), note: :d4 }
  expect advise(sitting, :pair(:note(:d4), :note(:a3))) == :raise
  expect advise(sitting, :one(:note(:d4))) == :play
}

test "the coach notices a missing reference, and a muted one" {
  expect advise(Sitting { session: Session(piano_with([])), note: :d4 }, :nothing)
    == :find_reference
  var sitting = Sitting { session: graded([(:a3, :fork, 0)]), note: :d4 }
  sitting.session.set_mute(:a3, :middle, true)
  expect advise(sitting, :nothing) == :unmute(:a3, :middle)
}
