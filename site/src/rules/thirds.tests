import ../wording { heard_text, rate_text }
import ./notes { usual_order }
import ./overtones { Pitch, plain_overtone }
import ./piano { Side, neglected }
import ./pin { Pin }
import ./samples { octave_with }

fn marked(session: Session) -> List<Note> {
  run(session).filter(it => it.is_out_of_step).map(it => it.lower)
}

test "two figures are compared as they're rounded for showing" {
  // These are 6.8414 and 6.8443, which both show as 6.84.
  expect marked(octave_with([(:f3, -2), (:f_sharp3, 5)])) == [:f_sharp3]

  // These are 6.8920 and 6.8978, which show as 6.89 and 6.90.
  expect marked(octave_with([(:f3, -3), (:f_sharp3, 4)])) == []
}

test "a narrow third is compared by its speed, whether it's the upper or the lower of the two" {
  expect marked(octave_with([(:f4, -180)])) == [:c_sharp4]
  expect marked(octave_with([(:f4, -250)])) == []
  expect marked(octave_with([(:f3, 200)])) == []
  expect marked(octave_with([(:f3, 250), (:a3, -50)])) == [:f_sharp3, :a_sharp3]
}

test "a third is compared with the one a semitone lower, even if that's out of step itself" {
  expect marked(octave_with([(:f3, -50)])) == [:f_sharp3]
}

test "a third with a muted middle string has no figure to compare" {
  var session = octave_with([(:c4, 15)])
  expect marked(session) == [:a3, :c4]
  session.set_mute(:g_sharp3, :middle, true)
  expect marked(session) == [:c4]
  session.set_mute(:e4, :middle, true)
  expect marked(session) == []
  expect run(session).filter(it => it.rate is none).map(it => it.lower) == [:g_sharp3, :c4]
}

expect [0.004, -0.004, 6.746, -9.834, 10.0].map(it => figure_of(it).units) == [0, 0, 675, 983, 1000]

// The claims on `run` call `figure_of` too, so they wouldn't notice a slip in it.
test "the figure that's compared is the one that the row and the bench show" (
  errors: List<(Note, Pitch)>,
) {
  session = octave_with(errors)
  for third in run(session) {
    rate = third.rate else panic("no middle string is muted")
    shown = rate_text(rate, third.keys())
    expect shown == heard_text(session.piano, third.keys())
    expect shown.cut(' ').0 == "{figure_of(rate)}"
  }
}

// The third on `lower` in hundredths of a beat a second, if it's listed and can sound.
fn plain_figure(session: Session, lower: Int) -> Int? {
  (low, high) = (try Note.all.get(lower), try Note.all.get(lower + 4))
  if [low, high].any(it => session.piano.wire(it, :middle).is_muted) { return none }
  fifth = plain_overtone(low, (try session.grade_of(low)).error, 5)
  fourth = plain_overtone(high, (try session.grade_of(high)).error, 4)
  (100.0 * (fourth - fifth).abs()).round().to_int()
}

test "the run agrees with a plain model" (
  seed: Int,
  errors: List<(Note, Pitch)>,
  ungraded: u8,
  muted: List<(Note, Side)>,
) {
  var piano = neglected(seed)
  for (note, error) in errors { piano.trichord(note).middle.pin = Pin(error, 20) }

  var session = Session(piano)
  for note in usual_order[..13 - Int(ungraded % 14)] {
    _ = session.grade(note, note.usual_reference())
  }

  for (note, side) in muted { session.set_mute(note, side, true) }

  var wanted = List<(Int, Int, Int?, Bool)>()
  for lower in 0..9 {
    if not [lower, lower + 4].all(at => session.is_graded(Note.all[at])) { continue }
    figure = plain_figure(session, lower)
    stumbles =
      figure is some(own) and plain_figure(session, lower - 1) is some(below) and own <= below
    wanted.push((lower, lower + 4, figure, stumbles))
  }

  expect run(session).map(
    it => (
      Int(it.lower),
      Int(it.upper),
      it.rate.map(rate => figure_of(rate).units),
      it.is_out_of_step,
    )
  ) == wanted
}
