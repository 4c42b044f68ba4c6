// What a grade records, and how it's judged.
import json { Json }
import ./notes { Note, Source }
import ./overtones { Pitch }

// All of its figures are in tenths of a cent, and are taken after the test blow.
pub data Grade {
  note: Note,
  reference: Source,

  // How far the middle string is from true pitch.
  error: Pitch,

  // How far the reference was from true pitch, which no amount of counting could have shown.
  inherited: Pitch,

  // How far the test blow moved the middle string.
  sprang: Int = 0,
}

// Earlier versions also saved how far the outer strings were from the middle one.
pub Grade is Json { removed = ["unison_gap"] }

// The part of the error that's new at this note.
pub fn Grade.introduced(self) -> Int {
  claim @inherited + result == @error

  @error - @inherited
}

pub const clean_limit = 3
pub const close_limit = 10

pub table Verdict | label: Str {
  clean           | "Clean"
  close           | "Close"
  off             | "Off"
}

pub fn verdict_on(error: Int) -> Verdict {
  // The limits are written out, so that a slip in a constant can't move them too.
  claim (result == :clean) == (-3 <= error <= 3)
  claim (result == :off) == (error < -10 or error > 10)

  if error.abs() <= clean_limit {
    :clean
  } else if error.abs() <= close_limit {
    :close
  } else {
    :off
  }
}

// A note is judged by its own error alone.
pub fn Grade.verdict(self) -> Verdict {
  claim (result == :clean) == ((@error - @inherited).abs() <= 3)
  claim (result == :off) == ((@error - @inherited).abs() > 10)

  // Nobody is blamed for copying a bad reference faithfully, or praised for a slip that happens to
  // cancel one.
  claim if @error == @inherited { result == :clean }
  claim if @error == 0 and @inherited.abs() > 10 { result == :off }

  verdict_on(@introduced())
}

// Coming closer to the reference, from either side, never earns a worse grade.
pub proof fn closer_is_never_worse(closer: Grade, further: Grade) {
  require (closer.error - closer.inherited).abs() <= (further.error - further.inherited).abs()

  claim if further.verdict() == :clean { closer.verdict() == :clean }
  claim if closer.verdict() == :off { further.verdict() == :off }
}

expect [0, 3, -3, 4, -10, 11, -11].map(verdict_on)
  == [:clean, :clean, :clean, :close, :close, :off, :off]
