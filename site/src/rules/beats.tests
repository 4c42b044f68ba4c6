import ./notes { Note, Source }
import ./piano { neglected }
import ./pin { Pin }
import ./samples { piano_with }

fn figures(piano: Piano, held: Held) -> List<Text> {
  rates(piano, held).map(rate => rate.to_fixed(2))
}

fn pair(one: Note, other: Note) -> Held { :pair(:note(one), :note(other)) }

// These figures were worked out apart from this code, from the formula for a stiff string.
test "in tune, fourths and thirds are wide, and fifths and minor thirds are narrow" {
  piano = piano_with([])
  expect figures(piano, pair(:a3, :d4)) == ["0.83"]
  expect figures(piano, pair(:d4, :g3)) == ["-0.58"]
  expect figures(piano, pair(:f3, :a3)) == ["6.74"]
  expect figures(piano, pair(:f3, :g_sharp3)) == ["-9.93"]
  expect figures(piano, pair(:f3, :d4)) == ["7.57"]
}

test "a flat note narrows the interval below it and widens the one above it" {
  piano = piano_with([(:a3, -40)])
  expect figures(piano, pair(:f3, :a3)) == ["4.71"]
  expect figures(piano, pair(:a3, :d4)) == ["2.87"]
  expect figures(piano, :pair(:note(:a3), :fork)) == ["1.02"]
}

test "each string that's opened adds a beat with every other" {
  var piano = piano_with([])
  piano.trichord(:d4).left.pin = Pin(20, 20)
  expect figures(piano, pair(:a3, :d4)) == ["0.83"]
  expect figures(piano, :one(:note(:d4))).is_empty()

  piano.trichord(:d4).left.is_muted = false
  expect figures(piano, pair(:a3, :d4)) == ["1.85", "0.83", "-1.02"]
  expect figures(piano, :one(:note(:d4))) == ["-1.36"]
  expect beats(neglected(1), pair(:a3, :d4)).size == 15
}

test "there's no beat with a key that's wholly muted, or between notes whose overtones don't meet" {
  var piano = piano_with([])
  expect figures(piano, pair(:a3, :b3)).is_empty()
  expect figures(piano, :one(:fork)).is_empty()
  piano.trichord(:d4).middle.is_muted = true
  expect figures(piano, pair(:a3, :d4)).is_empty()
}

test "a key that's named twice doesn't beat with itself" {
  expect figures(piano_with([]), pair(:a3, :a3)).is_empty()
}

test "the overtones that meet are within a fifth of a semitone" (one: Source, other: Source) {
  for beat in beats(piano_with([]), :pair(one, other)) {
    expect (1200.0 * (beat.upper.hertz() / beat.lower.hertz()).log2()).abs() < 20.0
  }
}
