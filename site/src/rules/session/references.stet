// What a note may be tuned from.
part of session

// A note can be tuned from the fork or from a graded note, as long as the two have a beat to count.
pub fn Session.can_guide(self, reference: Source, note: Note) -> Bool {
  // The distances are those of the two thirds, the fourth, the fifth, the major sixth and the
  // octave.
  claim result == match reference {
    :fork => note == :a3
    :note(other) => @is_graded(other) and (Int(other) - Int(note)).abs() is 3 | 4 | 5 | 7 | 9 | 12
  }

  is_fixed = match reference {
    :fork => true
    :note(other) => other != note and @is_graded(other)
  }

  is_fixed and interval_between(reference, :note(note)) is not none
}

// What `note` can be tuned from, with its usual reference first.
pub fn Session.references_for(self, note: Note) -> List<Source> {
  claim every source: Source { result.has(source) == @can_guide(source, note) }
  claim if @can_guide(note.usual_reference(), note) { result.first() == note.usual_reference() }

  others = Note.all.map(other => Source.note(other)).filter(it => it != note.usual_reference())

  // These steps show that no allowed reference is missing from the candidates.
  prove every other: Note {
    Note.all.map(it => Source.note(it))[Int(other)] == :note(other)
  }

  prove every other: Note {
    others.has(:note(other)) or note.usual_reference() == :note(other)
  }

  candidates = [note.usual_reference()] + others
  prove every source: Source {
    if @can_guide(source, note) { candidates.has(source) }
  }

  candidates.filter(it => @can_guide(it, note))
}

// How far a reference is from true pitch.
pub fn Session.error_of(self, source: Source) -> Pitch {
  match source {
    :fork => 0
    :note(note) => @piano.wire(note, :middle).pin.pitch
  }
}
