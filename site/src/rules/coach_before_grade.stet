// What a teacher at her elbow would say next about a note that has no grade yet, on any of its
// pins.
import ./grades { clean_limit }
import ./held { Held }
import ./notes { Note }
import ./overtones { Pitch }
import ./piano { Side, Trichord }
import ./session { is_test_of }
import ./sitting { Sitting }
import ./unison { Unison, spread_of }

pub type AdviceBeforeGrade =
  // These are for any pin.
  | unmute(note: Note, side: Side)
  | play
  | count
  | raise
  | lower
  | settle

  // These are for the middle pin.
  | find_reference
  | mute_outer_strings
  | ready_to_grade

  // These are for an outer pin.
  | settle_middle
  | mute_other_string(note: Note, side: Side)
  | near_middle
  | unison_is_clean

spec fn would_be_clean(sitting: Sitting) -> Bool {
  (session, note) = (sitting.session, sitting.note)
  wire = session.piano.wire(note, :middle)
  reference = sitting.reference() else return false
  is_near = match reference {
    :fork => wire.pin.foot.abs() <= 3
    :note(other) =>
      session.grade_of(other) is some(grade) and (wire.pin.foot - grade.error).abs() <= 3
  }

  is_near and session.refusal(note, reference) is none
}

// Whether a hard blow would leave those two strings of the note in hand within 0.3 cents.
spec fn would_agree(sitting: Sitting, one: Side, other: Side) -> Bool {
  strings = sitting.session.piano.trichord(sitting.note)
  (strings.wire(one).pin.foot - strings.wire(other).pin.foot).abs() <= 3
}

pub fn advise(sitting: Sitting, held: Held) -> AdviceBeforeGrade? {
  claim (result is none) == sitting.session.is_graded(sitting.note)

  // The coach never says to grade a pin that would spring back.
  claim if result is some(:ready_to_grade | :unison_is_clean) {
    sitting.session.piano.wire(sitting.note, sitting.side).pin.is_settled()
  }

  // Nor does it call a middle string ready if grading would be refused, or wouldn't say clean.
  claim if result == :ready_to_grade { sitting.side == :middle and would_be_clean(sitting) }

  // It calls a unison clean only if all three strings would agree, whether or not they're muted.
  claim if result == :unison_is_clean {
    every one: Side {
      every other: Side { would_agree(sitting, one, other) }
    }
  }

  // It says that an outer string is only near the middle one if so, and the third is at odds.
  claim if result == :near_middle {
    third = sitting.side.opposite()
    sitting.side != :middle
      and would_agree(sitting, sitting.side, :middle)
      and not (would_agree(sitting, third, :middle) and would_agree(sitting, third, sitting.side))
  }

  // On an outer pin, a twisted middle pin comes before anything else, by ear too.
  claim (result == :settle_middle)
    == (sitting.side != :middle
      and sitting.session.piano.wire(sitting.note, :middle).pin.twist() != 0)

  // By ear, it doesn't give away which way to turn, or when to stop.
  claim if sitting.is_by_ear {
    result
      is not some(:raise | :lower | :settle | :ready_to_grade | :near_middle | :unison_is_clean)
  }

  if sitting.session.is_graded(sitting.note) { return none }
  if sitting.side == :middle { on_middle_pin(sitting, held) } else { on_outer_pin(sitting, held) }
}

// The middle string is tuned to its reference.
fn on_middle_pin(sitting: Sitting, held: Held) -> AdviceBeforeGrade {
  (piano, note) = (sitting.session.piano, sitting.note)
  if piano.wire(note, :middle).is_muted { return :unmute(note, :middle) }
  reference = sitting.reference() else return :find_reference
  if reference is :note(other) and piano.wire(other, :middle).is_muted {
    return :unmute(other, :middle)
  }

  if not held.is_same_as(sitting.keys_to_play()) { return :play }
  if has_stray(piano.trichord(note))
      or (reference is :note(other) and has_stray(piano.trichord(other))) {
    return :mute_outer_strings
  }

  lever_work(sitting, sitting.session.error_of(reference)) else :ready_to_grade
}

// An outer string is tuned to its own middle one.
fn on_outer_pin(sitting: Sitting, held: Held) -> AdviceBeforeGrade {
  (note, side) = (sitting.note, sitting.side)
  strings = sitting.session.piano.trichord(note)
  if not strings.middle.pin.is_settled() { return :settle_middle }
  if strings.wire(side).is_muted { return :unmute(note, side) }
  if strings.middle.is_muted { return :unmute(note, :middle) }
  if not held.is_same_as(sitting.keys_to_play()) { return :play }
  if is_stray(strings, side.opposite()) { return :mute_other_string(note, side.opposite()) }
  if lever_work(sitting, strings.middle.pin.pitch) is some(work) { return work }
  if would_test_clean(strings) { :unison_is_clean } else { :near_middle }
}

// What's left to do to the pin under the lever. It's none once that's settled near the goal.
fn lever_work(sitting: Sitting, goal: Pitch) -> AdviceBeforeGrade? {
  if sitting.is_by_ear { return :count }
  pin = sitting.session.piano.wire(sitting.note, sitting.side).pin
  if pin.pitch < goal - clean_limit { return :raise }
  if pin.pitch > goal + clean_limit { return :lower }
  if pin.is_settled() { none } else { :settle }
}

// A stray is an open string that disagrees with its middle one, and so muddles the beat.
fn is_stray(strings: Trichord, side: Side) -> Bool {
  wire = strings.wire(side)
  not wire.is_muted and (wire.pin.pitch - strings.middle.pin.pitch).abs() > clean_limit
}

fn has_stray(strings: Trichord) -> Bool { is_stray(strings, :left) or is_stray(strings, :right) }

// The test hears all three strings, after a blow that leaves each at its pin's foot.
fn would_test_clean(strings: Trichord) -> Bool {
  spread_of(strings.left.pin.foot, strings.middle.pin.foot, strings.right.pin.foot) <= clean_limit
}

// The test can't prove the coach wrong. `later` is the note's strings after any mutes, blows and
// grade, since only the lever moves a pin's foot.
pub proof fn a_clean_unison_tests_clean(
  sitting: Sitting,
  held: Held,
  later: Trichord,
  tested: Unison,
) {
  require advise(sitting, held) == :unison_is_clean
  require every side: Side {
    later.wire(side).pin.foot == sitting.session.piano.wire(sitting.note, side).pin.foot
  }

  require is_test_of(later, tested)

  claim tested.verdict() == :clean
}
