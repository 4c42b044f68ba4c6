// The run of thirds: a tuner plays her major thirds from the bottom up, and each should beat a
// little faster than the last.
import ./beats { Beat, Held }
import ./notes { Note }
import ./overtones { overtone }
import ./piano { Piano }
import ./session { Session }

// Beats a second as they're shown, whether wide or narrow.
pub type Figure = Decimal(2)

// This reads back the digits, so that it can't round differently from what's shown.
pub fn figure_of(rate: F64) -> Figure {
  Figure.read(rate.abs().to_fixed(2)) else panic("a beat rate is finite")
}

// `rate` is that of the two middle strings, and is none if either is muted.
pub data Third { lower: Note, upper: Note, rate: F64?, is_out_of_step: Bool }

pub fn Third.keys(self) -> Held { :pair(:note(@lower), :note(@upper)) }

pub fn Third.aim(self) -> F64 { @keys().aim() else panic("a major third has an aim") }

// The major thirds whose notes are both graded, from the bottom up.
pub fn run(session: Session) -> List<Third> {
  var found = List<Third>()
  for lower in Note.all {
    upper = Note.all.get(Int(lower) + 4) else break
    if not (session.is_graded(lower) and session.is_graded(upper)) { continue }
    rate = middle_rate(session.piano, lower, upper)
    is_out_of_step = found.last() is some(below)
      and Int(below.lower) == Int(lower) - 1
      and is_no_faster(rate, below.rate)
    found.push(Third { lower, upper, rate, is_out_of_step })
  }

  found
}

fn is_no_faster(rate: F64?, other: F64?) -> Bool {
  rate is some(one) and other is some(two) and figure_of(one) <= figure_of(two)
}

// It's picked out from the beats that the bench would show, so a muted string gives none.
fn middle_rate(piano: Piano, lower: Note, upper: Note) -> F64? {
  all = beats.beats(piano, :pair(:note(lower), :note(upper)))
  all.first_where(is_between_middles)?.rate()
}

fn is_between_middles(beat: Beat) -> Bool {
  beat.lower.voice is :string(_, :middle, _) and beat.upper.voice is :string(_, :middle, _)
}
