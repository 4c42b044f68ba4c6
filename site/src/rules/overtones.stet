// The frequencies at which a stiff string rings.
import ./notes { Note }

pub const fork_hertz = 440.0
pub const partial_count = 6

// The lever goes no further than a quarter of a semitone from true, either way.
pub const pitch_limit = 250

// How sharp a string is of its note's true pitch, in tenths of a cent. Pitches and errors are whole
// numbers so that the figures in the debrief add up exactly.
pub type Pitch = Int where -pitch_limit <= it <= pitch_limit

// The frequency of one partial of a string, in hertz.
pub fn overtone(note: Note, pitch: Pitch, partial: Int) -> F64 {
  true_fundamental(note) * (F64(pitch) / 12_000.0).exp2() * partial_ratio(note, partial)
}

// Stiffness makes each partial a little sharper than a whole multiple of the fundamental.
fn partial_ratio(note: Note, partial: Int) -> F64 {
  number = F64(partial)
  number * ((1.0 + stiffness(note) * number * number) / (1.0 + stiffness(note))).sqrt()
}

// This is the inharmonicity coefficient. It doubles over the octave as the strings get shorter.
fn stiffness(note: Note) -> F64 { 0.00022 * (F64(Int(note)) / 12.0).exp2() }

// True pitch is equal temperament as a tuner sets it by ear. A3 doesn't beat with the fork, and the
// twelve equal semitones fill an octave that's stretched until it doesn't beat either.
fn true_fundamental(note: Note) -> F64 {
  a3 = fork_hertz / partial_ratio(:a3, 2)
  octave = partial_ratio(:f3, 4) / partial_ratio(:f4, 2)
  a3 * octave.pow(F64(Int(note) - Int(Note.a3)) / 12.0)
}

expect overtone(:a3, 0, 2).is_near(440.0, 1e-9)
expect overtone(:f3, 0, 4).is_near(overtone(:f4, 0, 2), 1e-9)

// Ten cents is a ratio of 1.005793.
expect (overtone(:c4, 100, 3) / overtone(:c4, 0, 3)).is_near(1.005793, 1e-6)

test "true pitch is within two cents of the textbook's equal temperament" {
  for note in Note.all {
    textbook = 220.0 * (F64(Int(note) - 4) / 12.0).exp2()
    expect (1200.0 * (overtone(note, 0, 1) / textbook).log2()).abs() < 2.0
  }
}

test "every overtone is sharp of a whole multiple" (note: Note, pitch: Pitch) {
  for partial in 2..=partial_count {
    expect overtone(note, pitch, partial) > F64(partial) * overtone(note, pitch, 1)
  }
}
