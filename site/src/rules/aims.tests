import ./beats { beats }
import ./notes { Note }
import ./overtones { Pitch }
import ./samples { piano_with }

test "two notes with the same error beat at very nearly the aim" (error: Pitch) {
  (one, other) = (each(Note.all), each(Note.all))
  if one == other { return }
  held = Held.pair(:note(one), :note(other))
  aim = ignoring_mutes(held) else return
  expect beats(piano_with([]), held)[0].rate().is_near(aim, 1e-9)

  // A quarter of a semitone, which is the most that they can be out, is 1.5% in frequency.
  heard = beats(piano_with([(one, error), (other, error)]), held)
  expect heard[0].rate().is_near(aim, 0.015 * aim.abs() + 1e-9)
}

expect ignoring_mutes(:pair(:note(:a3), :fork)) == 0.0
expect ignoring_mutes(:pair(:note(:a3), :note(:b3))) is none
