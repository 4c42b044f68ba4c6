// Single mutes, and the felt strip.
part of session

pub fn Session.set_mute(edit self, note: Note, side: Side, is_muted: Bool) {
  claim @piano.wire(note, side) == Wire { pin: (old @piano).wire(note, side).pin, is_muted }
  claim differ_only_at(old @piano, @piano, note, side) and @grades == old @grades
  claim identical(@unisons, old @unisons)

  @piano.trichord(note).wire(side).is_muted = is_muted
}

pub fn Session.open_strings(edit self, note: Note) {
  claim every other: Note {
    every side: Side {
      was = (old @piano).wire(other, side)
      @piano.wire(other, side) == if other == note { Wire { ..was, is_muted: false } } else { was }
    }
  }

  claim @grades == old @grades and identical(@unisons, old @unisons)

  for side in Side.all { @set_mute(note, side, false) }
}

// Lays or lifts the felt strip, which mutes the outer strings of every note.
pub fn Session.set_strip(edit self, is_in: Bool) {
  claim every note: Note {
    every side: Side {
      was = (old @piano).wire(note, side)
      @piano.wire(note, side) == if side == :middle { was } else { Wire { ..was, is_muted: is_in } }
    }
  }

  claim @piano.has_strip() == is_in and @grades == old @grades
  claim identical(@unisons, old @unisons)

  for note in Note.all {
    @set_mute(note, :left, is_in)
    @set_mute(note, :right, is_in)
  }
}
