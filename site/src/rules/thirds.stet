// The run of thirds: a tuner plays her major thirds from the bottom up, and each should beat a
// little faster than the last.
import ./aims
import ./beats { Beat, Tone }
import ./held { Held }
import ./notes { Note }
import ./overtones { overtone }
import ./piano { Piano }
import ./session { Session }

// Beats a second as they're shown, whether wide or narrow.
pub type Figure = Decimal(2)

// This reads back the digits, so that it can't round differently from what's shown.
pub fn figure_of(rate: F64) -> Figure {
  Figure.read(rate.abs().to_fixed(2)) else panic("a beat rate is finite")
}

// `rate` is that of the two middle strings, and is none if either is muted.
pub data Third { lower: Note, upper: Note, rate: F64?, is_out_of_step: Bool }

pub fn Third.keys(self) -> Held { :pair(:note(@lower), :note(@upper)) }

pub fn Third.aim(self) -> F64 {
  aims.ignoring_mutes(@keys()) else panic("a major third has an aim")
}

spec fn is_graded_third(session: Session, lower: Note, upper: Note) -> Bool {
  Int(upper) - Int(lower) == 4 and session.is_graded(lower) and session.is_graded(upper)
}

// Whether the rate is that of the middle strings' overtones as they are now, if both can sound.
spec fn is_middle_rate(piano: Piano, lower: Note, upper: Note, rate: F64?) -> Bool {
  (low, high) = (piano.wire(lower, :middle), piano.wire(upper, :middle))
  if low.is_muted or high.is_muted { return rate is none }
  rate is some(heard)
    and identical(heard, overtone(upper, high.pin.pitch, 4) - overtone(lower, low.pin.pitch, 5))
}

// Whether one of these is a semitone below the third, and has a figure at least as high.
spec fn stumbles(all: [Third], third: Third) -> Bool {
  any below in all {
    Int(below.lower) + 1 == Int(third.lower)
      and third.rate is some(own)
      and below.rate is some(other)
      and figure_of(own) <= figure_of(other)
  }
}

// The major thirds whose notes are both graded, from the bottom up.
pub fn run(session: Session) -> List<Third> {
  claim every lower: Note {
    every upper: Note {
      result.any(it => it.lower == lower and it.upper == upper)
        == is_graded_third(session, lower, upper)
    }
  }

  claim every at in 1..result.size { Int(result[at - 1].lower) < Int(result[at].lower) }
  claim every third in result {
    is_middle_rate(session.piano, third.lower, third.upper, third.rate)
  }

  claim every third in result { third.is_out_of_step == stumbles(result, third) }

  // She's never sent looking for a stumble in a run whose figures all rise.
  claim if every at in 1..result.size {
    result[at - 1].rate is some(a) and result[at].rate is some(b) and figure_of(a) < figure_of(b)
  } {
    every third in result { not third.is_out_of_step }
  }

  var found = List<Third>()
  for at, lower in Note.all {
    invariant every third in found {
      Int(third.lower) < at and Int(third.upper) == Int(third.lower) + 4
    }

    invariant every low: Note {
      every high: Note {
        found.any(it => it.lower == low and it.upper == high)
          == (Int(low) < at and is_graded_third(session, low, high))
      }
    }

    invariant every later in 0..found.size {
      every earlier in 0..later { Int(found[earlier].lower) < Int(found[later].lower) }
    }

    upper = Note.all.get(at + 4) else break
    if not (session.is_graded(lower) and session.is_graded(upper)) { continue }
    rate = middle_rate(session.piano, lower, upper)
    is_out_of_step = found.last() is some(below)
      and Int(below.lower) == Int(lower) - 1
      and is_no_faster(rate, below.rate)
    found.push(Third { lower, upper, rate, is_out_of_step })
  }

  found
}

fn is_no_faster(rate: F64?, other: F64?) -> Bool {
  rate is some(one) and other is some(two) and figure_of(one) <= figure_of(two)
}

// It's picked out from the beats that the bench would show, so a muted string gives none.
fn middle_rate(piano: Piano, lower: Note, upper: Note) -> F64? {
  proved require Int(upper) - Int(lower) == 4
  claim is_middle_rate(piano, lower, upper, result)

  all = beats.beats(piano, :pair(:note(lower), :note(upper)))

  // If both strings are open, this is the beat that's found.
  prove if not (piano.wire(lower, :middle).is_muted or piano.wire(upper, :middle).is_muted) {
    all.has(Beat {
      lower: Tone {
        voice: :string(lower, :middle, piano.wire(lower, :middle).pin.pitch),
        partial: 5,
      },
      upper: Tone {
        voice: :string(upper, :middle, piano.wire(upper, :middle).pin.pitch),
        partial: 4,
      },
    })
  }

  all.first_where(is_between_middles)?.rate()
}

fn is_between_middles(beat: Beat) -> Bool {
  beat.lower.voice is :string(_, :middle, _) and beat.upper.voice is :string(_, :middle, _)
}
