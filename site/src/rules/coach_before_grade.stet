// What a teacher at her elbow would say next about a note that has no grade yet, on any of its
// pins.
import ./beats { Held }
import ./grades { clean_limit }
import ./notes { Note }
import ./piano { Piano, Side, Trichord, is_struck }
import ./session { is_test_of }
import ./sitting { Sitting }
import ./unison { Unison, spread_of }

pub type AdviceBeforeGrade =
  | move_on
  | settle_middle
  | find_reference
  | unmute(note: Note, side: Side)
  | play
  | mute(note: Note, side: Side)
  | count
  | raise
  | lower
  | settle
  | near_middle
  | ready

spec fn would_be_clean(sitting: Sitting) -> Bool {
  (session, note) = (sitting.session, sitting.note)
  wire = session.piano.wire(note, :middle)
  reference = sitting.reference() else return false
  is_near = match reference {
    :fork => wire.pin.foot.abs() <= 3
    :note(other) =>
      session.grade_of(other) is some(grade) and (wire.pin.foot - grade.error).abs() <= 3
  }

  is_near and session.refusal(note, reference) is none
}

// Whether a hard blow would leave those two strings of the note in hand within 0.3 cents.
spec fn would_agree(sitting: Sitting, one: Side, other: Side) -> Bool {
  strings = sitting.session.piano.trichord(sitting.note)
  (strings.wire(one).pin.foot - strings.wire(other).pin.foot).abs() <= 3
}

pub fn advise(sitting: Sitting, held: Held) -> AdviceBeforeGrade {
  // The coach never says to grade a pin that would spring back.
  claim if result == :ready {
    sitting.session.piano.wire(sitting.note, sitting.side).pin.is_settled()
  }

  // Nor does it call a middle string ready if grading would be refused, or wouldn't say clean.
  claim if result == :ready and sitting.side == :middle { would_be_clean(sitting) }

  // It says that an outer string is only near the middle one if so, and the third is at odds.
  claim if result == :near_middle {
    third = sitting.side.opposite()
    sitting.side != :middle
      and would_agree(sitting, sitting.side, :middle)
      and not (would_agree(sitting, third, :middle) and would_agree(sitting, third, sitting.side))
  }

  // On an outer pin, a twisted middle pin comes before anything else, by ear too.
  claim (result == :settle_middle)
    == (sitting.side != :middle
      and sitting.session.piano.wire(sitting.note, :middle).pin.twist() != 0)

  // By ear, it doesn't give away which way to turn, or when to stop.
  claim if sitting.is_by_ear {
    result is not (:raise | :lower | :settle | :near_middle | :ready)
  }

  (piano, note, side) = (sitting.session.piano, sitting.note, sitting.side)
  if sitting.session.is_graded(note) { return :move_on }
  if side != :middle and not piano.wire(note, :middle).pin.is_settled() { return :settle_middle }
  if piano.wire(note, side).is_muted { return :unmute(note, side) }

  // The guide is the note whose middle string she's listening to. It's none for the fork.
  guide: Note? = match sitting.reference() {
    _ if side != :middle => note
    none => return :find_reference
    some(:fork) => none
    some(:note(other)) => other
  }

  if guide is some(other) and piano.wire(other, :middle).is_muted { return :unmute(other, :middle) }
  if not held.is_same_as(sitting.keys_to_play()) { return :play }
  if stray_string(piano, note, side) is some(stray) { return :mute(note, stray) }
  if guide is some(other) and stray_string(piano, other, side) is some(stray) {
    return :mute(other, stray)
  }

  if sitting.is_by_ear { return :count }
  pin = piano.wire(note, side).pin
  gap = pin.pitch - (guide.map(other => piano.wire(other, :middle).pin.pitch) else 0)
  if gap < -clean_limit { return :raise }
  if gap > clean_limit { return :lower }
  if not pin.is_settled() { return :settle }
  if side == :middle or would_test_clean(piano.trichord(note)) { :ready } else { :near_middle }
}

// The test hears all three strings, after a blow that leaves each at its pin's foot.
fn would_test_clean(strings: Trichord) -> Bool {
  spread_of(strings.left.pin.foot, strings.middle.pin.foot, strings.right.pin.foot) <= clean_limit
}

// If the coach calls a unison clean, a hard blow leaves no two of its strings over 0.3 cents
// apart, whether or not they're muted.
pub proof fn a_clean_unison_holds(sitting: Sitting, held: Held, struck: Piano) {
  require sitting.side != :middle and advise(sitting, held) == :ready
  require is_struck(sitting.session.piano, struck, sitting.note)

  claim every one: Side {
    every other: Side {
      (a, b) = (struck.wire(sitting.note, one), struck.wire(sitting.note, other))
      (a.pin.pitch - b.pin.pitch).abs() <= 3
    }
  }
}

// Nor can the test prove it wrong. `later` is the note's strings after any mutes, blows and grade,
// since only the lever moves a pin's foot.
pub proof fn a_clean_unison_tests_clean(
  sitting: Sitting,
  held: Held,
  later: Trichord,
  tested: Unison,
) {
  require sitting.side != :middle and advise(sitting, held) == :ready
  require every side: Side {
    later.wire(side).pin.foot == sitting.session.piano.wire(sitting.note, side).pin.foot
  }

  require is_test_of(later, tested)

  claim tested.verdict() == :clean
}

// An open string that disagrees with its middle one, and so muddles the beat.
fn stray_string(piano: Piano, note: Note, being_tuned: Side) -> Side? {
  middle = piano.wire(note, :middle).pin.pitch
  Side.all.first_where(side => {
    wire = piano.wire(note, side)
    side != being_tuned and not wire.is_muted and (wire.pin.pitch - middle).abs() > clean_limit
  })
}
