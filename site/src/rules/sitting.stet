// All that's kept between visits: the session, and where the tuner had got to in it.
import json { Json }
import ./held { Held }
import ./notes { Note, Source }
import ./piano { Side }
import ./session { Obstacle, Session, Stroke }

// The lever is on one side of one note.
pub data Sitting {
  session: Session,
  note: Note = :a3,
  side: Side = :middle,

  // She chooses a reference by pressing its button, or by tuning from the one that's offered.
  chosen_references: Map<Note, Source> = Map(),

  // By ear, nothing says how fast the beats are or which way to turn.
  is_by_ear: Bool = false,
}

pub Sitting is Json

// What a note is tuned from. It's none until a suitable note has been graded.
pub fn Sitting.reference_of(self, note: Note) -> Source? {
  // A graded note shows the reference that it was graded from, whatever has been chosen since.
  claim match @session.grade_of(note) {
    some(grade) => result == grade.reference
    none => match result {
      some(source) => @session.can_guide(source, note)
      none => every source: Source { not @session.can_guide(source, note) }
    }
  }

  // Her own choice is never passed over, if it's allowed.
  claim if not @session.is_graded(note) and @chosen_references.get(note) is some(chosen) {
    (result == chosen) == @session.can_guide(chosen, note)
  }

  if @session.grade_of(note) is some(grade) { return grade.reference }
  offered = @session.references_for(note)
  offered.first_where(it => it == @chosen_references.get(note)) else try offered.first()
}

pub fn Sitting.reference(self) -> Source? { @reference_of(@note) }

// All that she has to put right before she can grade the note in hand, whichever pin the lever is
// on.
pub fn Sitting.obstacles(self) -> List<Obstacle> {
  claim if not @session.is_graded(@note) {
    result.is_empty() == (@reference() is some(source) and @session.refusal(@note, source) is none)
  }

  claim result.has(:no_reference) == (@reference() is none)
  claim every note: Note {
    result.has(:muted(note))
      == (@session.piano.wire(note, :middle).is_muted
        and (note == @note or @reference() == :note(note)))
  }

  @session.obstacles(@note, @reference())
}

// What to play for the string under the lever. An outer string is tuned to its own middle one.
pub fn Sitting.keys_to_play(self) -> Held {
  match @reference() {
    some(reference) if @side == :middle => :pair(reference, :note(@note))
    else => :one(:note(@note))
  }
}

pub fn Sitting.move_lever(edit self, note: Note, side: Side) {
  @note = note
  @side = side
}

// Whether `later` could come of more work on `session`, short of grading `note`.
spec fn is_put_aside(session: Session, later: Session, note: Note) -> Bool {
  not later.is_graded(note) and every other: Note {
    if session.is_graded(other) { later.is_graded(other) }
  }
}

pub fn Sitting.work_pin(edit self, note: Note, side: Side, stroke: Stroke) {
  // She's graded against the note that she was tuning from, whatever else is graded meanwhile.
  claim if side == :middle and old @reference_of(note) is some(source) {
    every later: Session {
      if is_put_aside(@session, later, note) {
        Sitting { ..self, session: later }.reference_of(note) == source
      }
    }
  }

  if side == :middle and @reference_of(note) is some(source) { @chosen_references[note] = source }
  @session.work_pin(note, side, stroke)
}
