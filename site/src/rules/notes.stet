// The notes of the temperament octave, and the intervals between them that a tuner listens to.

pub table Note | label: Str | is_black: Bool {
  f3           | "F3"       | false
  f_sharp3     | "F♯3"      | true
  g3           | "G3"       | false
  g_sharp3     | "G♯3"      | true
  a3           | "A3"       | false
  a_sharp3     | "A♯3"      | true
  b3           | "B3"       | false
  c4           | "C4"       | false
  c_sharp4     | "C♯4"      | true
  d4           | "D4"       | false
  d_sharp4     | "D♯4"      | true
  e4           | "E4"       | false
  f4           | "F4"       | false
}

// Something that can be sounded. The fork gives A4, at 440 Hz.
pub type Source = fork | note(Note)

pub fn Source.label(self) -> Text {
  match self {
    :fork => "the fork"
    :note(note) => note.label
  }
}

// How many semitones this is above F3.
pub fn Source.height(self) -> Int {
  match self {
    :fork => Int(Note.a3) + 12
    :note(note) => Int(note)
  }
}

// An interval beats where one partial of its lower note nearly agrees with one of its upper note.
// The fundamental is partial 1. A fork has no other, so its octave is heard lower than a piano's.
pub table Interval | label: Str    | lower_partial: Int | upper_partial: Int {
  unison           | "unison"      | 4                  | 4
  minor_third      | "minor third" | 6                  | 5
  major_third      | "major third" | 5                  | 4
  fourth           | "fourth"      | 4                  | 3
  fifth            | "fifth"       | 3                  | 2
  major_sixth      | "major sixth" | 5                  | 3
  octave           | "octave"      | 4                  | 2
  fork_octave      | "octave"      | 2                  | 1
}

table interval_spanning(semitones: Int) -> Interval? {
  0    => :unison
  3    => :minor_third
  4    => :major_third
  5    => :fourth
  7    => :fifth
  9    => :major_sixth
  12   => :octave
  else => none
}

// This is none if no low partials of the two nearly agree, so that they have no beat to count.
pub fn interval_between(one: Source, other: Source) -> Interval? {
  match (one, other) {
    (:note(a), :note(b)) => interval_spanning((Int(a) - Int(b)).abs())
    (:fork, :note(:a3)) | (:note(:a3), :fork) => :fork_octave
    else => none
  }
}

claim every one: Source {
  every other: Source { interval_between(one, other) == interval_between(other, one) }
}

// Thirds and sixths beat about ten times as fast as the other intervals.
pub fn Interval.is_fast(self) -> Bool { self is :minor_third | :major_third | :major_sixth }

// The classic order of work goes up by fourths and down by fifths, and ends with the octave.
pub table Note.usual_reference(self) -> Source {
  :a3       => :fork
  :d4       => :note(:a3)
  :g3       => :note(:d4)
  :c4       => :note(:g3)
  :f3       => :note(:c4)
  :a_sharp3 => :note(:f3)
  :d_sharp4 => :note(:a_sharp3)
  :g_sharp3 => :note(:d_sharp4)
  :c_sharp4 => :note(:g_sharp3)
  :f_sharp3 => :note(:c_sharp4)
  :b3       => :note(:f_sharp3)
  :e4       => :note(:b3)
  :f4       => :note(:f3)
}

pub const usual_order: List<Note> = [
  :a3, :d4, :g3, :c4, :f3, :a_sharp3, :d_sharp4, :g_sharp3, :c_sharp4, :f_sharp3, :b3, :e4, :f4,
]

test "the usual order has every note, each a beating interval from an earlier one" {
  expect usual_order.sorted_by(note => Int(note)) == Note.all
  for at, note in usual_order {
    reference = note.usual_reference()
    expect interval_between(reference, :note(note)) is not none
    if reference is :note(earlier) { expect usual_order[..at].has(earlier) }
  }
}

expect interval_between(:note(:a3), :note(:d4)) == :fourth
expect interval_between(:note(:d4), :note(:g3)) == :fifth
expect interval_between(:note(:a3), :note(:b3)) is none
expect interval_between(:fork, :note(:e4)) is none
