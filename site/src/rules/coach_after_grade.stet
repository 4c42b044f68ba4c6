// What the coach says once a note is graded, when all that's left to tune is its unison.
import ./grades { clean_limit }
import ./held { Held }
import ./piano { Side }
import ./sitting { Sitting }
import ./unison { spread_of }

pub type AdviceAfterGrade =
  | unmute(Side)
  | mute(Side)
  | play
  | listen
  | raise
  | lower
  | settle
  | change_pin(Side)
  | open_all
  | test_it
  | move_on

spec fn is_clean(sitting: Sitting) -> Bool {
  sitting.session.unisons.get(sitting.note) is some(tested) and tested.verdict() == :clean
}

pub fn advise(sitting: Sitting, held: Held) -> AdviceAfterGrade? {
  claim (result is none) == (sitting.side == :middle or not sitting.session.is_graded(sitting.note))
  claim (result == :move_on) == (sitting.side != :middle and is_clean(sitting))

  // By ear, it doesn't give away which way to turn, or when to stop.
  claim if sitting.is_by_ear and result is some(given) {
    given is :unmute(_) | :mute(_) | :play | :listen | :move_on
  }

  (session, note, side) = (sitting.session, sitting.note, sitting.side)
  if side == :middle or not session.is_graded(note) { return none }
  if session.unisons.get(note)?.verdict() == :clean { return :move_on }

  strings = session.piano.trichord(note)
  (own, middle, other) = (strings.wire(side), strings.middle, strings.wire(side.opposite()))

  // Two strings can each be near the middle one and still too far from each other. So once the
  // other is set, this one has to agree with both.
  is_other_set =
    other.pin.is_settled() and (other.pin.pitch - middle.pin.pitch).abs() <= clean_limit
  partner = if is_other_set { other } else { middle }
  work: AdviceAfterGrade = if sitting.is_by_ear {
    :listen
  } else if spread_of(own.pin.pitch, middle.pin.pitch, partner.pin.pitch) > clean_limit {
    if own.pin.pitch < middle.pin.pitch { :raise } else { :lower }
  } else if not own.pin.is_settled() {
    :settle
  } else if not is_other_set {
    return :change_pin(side.opposite())
  } else {
    return if strings.is_open() { :test_it } else { :open_all }
  }

  // There's work to do on this string, so she has to hear it with the middle one alone.
  if own.is_muted { return :unmute(side) }
  if middle.is_muted { return :unmute(:middle) }
  if not other.is_muted { return :mute(side.opposite()) }
  if held != :one(:note(note)) { return :play }
  work
}

// The sitting once she has done as she's told, turning by a tenth of a cent. Only the proofs
// and tests call it.
fn obeyed(sitting: Sitting, given: AdviceAfterGrade) -> Sitting? {
  // The prover asks for an optional here, and this keeps the proofs from holding emptily.
  claim result is not none

  var next = sitting
  (note, side) = (sitting.note, sitting.side)
  match given {
    :unmute(which) => next.session.set_mute(note, which, false)
    :mute(which) => next.session.set_mute(note, which, true)
    :raise => next.session.work_pin(note, side, :turn(1))
    :lower => next.session.work_pin(note, side, :turn(-1))
    :settle => next.session.work_pin(note, side, :settle)
    :change_pin(which) => next.move_lever(note, which)
    :open_all => next.session.open_strings(note)
    :test_it => next.session.test_unison(note)
    :play | :listen | :move_on => {}
  }

  next
}

pub proof fn a_test_that_it_asks_for_is_clean(sitting: Sitting, held: Held, next: Sitting) {
  require advise(sitting, held) == :test_it and obeyed(sitting, :test_it) == some(next)

  claim is_clean(next)
}

// An upper bound on the steps that come before the test.
spec fn steps_left(sitting: Sitting, held: Held) -> Int {
  strings = sitting.session.piano.trichord(sitting.note)
  (own, other) = (strings.wire(sitting.side), strings.wire(sitting.side.opposite()))
  middle = strings.middle.pin.pitch
  is_other_set = other.pin.twist() == 0 and (other.pin.pitch - middle).abs() <= 3
  partner = if is_other_set { other.pin.pitch } else { middle }
  goal = min(max(own.pin.pitch, max(middle, partner) - 3), min(middle, partner) + 3)
  strokes = (own.pin.pitch - goal).abs() + (own.pin.foot - goal).abs()
  chores = if strokes == 0 {
    Int(not strings.is_open())
  } else {
    1
      + Int(own.is_muted)
      + Int(strings.middle.is_muted)
      + Int(not other.is_muted)
      + Int(held != :one(:note(sitting.note)))
  }

  // No string takes as many as 2,000 steps.
  strokes + chores + if is_other_set { 0 } else { 2000 }
}

// Each step brings the test nearer, so the coach can't lead her round in a circle.
pub proof fn following_it_reaches_the_test(
  sitting: Sitting,
  held: Held,
  given: AdviceAfterGrade,
  next: Sitting,
) {
  require not sitting.is_by_ear and advise(sitting, held) == given
  require given is not (:test_it | :move_on) and obeyed(sitting, given) == some(next)

  spec next_held = if given == :play { sitting.keys_to_play() } else { held }

  claim advise(next, next_held) is not none
  claim 0 <= steps_left(next, next_held) < steps_left(sitting, held)

  // The prover needs the kinds of advice one at a time.
  spec is_nearer = steps_left(next, next_held) < steps_left(sitting, held)
  prove if given is :mute(_) | :unmute(_) | :play { is_nearer }
  prove if given is :raise | :lower { is_nearer }
  prove if given is :settle { is_nearer }
  prove if given is :change_pin(_) { is_nearer }
  prove if given is :open_all { is_nearer }
}

// By ear, no pitch or twist makes any difference to what it says.
pub proof fn by_ear_it_goes_by_the_mutes(one: Sitting, other: Sitting, held: Held) {
  require one.is_by_ear and other == Sitting { ..one, session: other.session }
  require one.session.grades == other.session.grades and is_clean(one) == is_clean(other)
  require every side: Side {
    one.session.piano.wire(one.note, side).is_muted
      == other.session.piano.wire(one.note, side).is_muted
  }

  claim advise(one, held) == advise(other, held)
}
