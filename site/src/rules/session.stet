// The work done on one piano: the state of its strings, the grades given so far, and the results of
// the unisons that have been tested. This file has what must always hold of those, and each of its
// parts has one kind of work.
import json { Json }
import ./grades { Grade }
import ./notes { Note, Source, interval_between, usual_order }
import ./overtones { Pitch }
import ./piano { Piano, Side, Trichord, Wire, differ_only_at, is_struck }
import ./pin { Pin, Turn }
import ./unison { Outer, Unison }

part session/references
part session/next
part session/lever
part session/mutes
part session/grading
part session/unisons

// The grades are in the order that they were given.
pub type Session {
  pub readonly piano: Piano,
  pub readonly grades: List<Grade>,
  pub readonly unisons: Map<Note, Unison> = Map(),
}
  // No note is graded twice, and a grade is never changed or withdrawn.
  // allow(slow-guard): there are only thirteen notes to grade.
  claim every later in 0..@grades.size {
    every earlier in 0..later { @grades[earlier].note != @grades[later].note }
  }
  claim every method {
    @grades.size >= old @grades.size and @grades[..old @grades.size] == old @grades
  }
  // A graded note's middle pin has no twist left, and stays at the pitch that it was graded at.
  claim every grade in @grades {
    @piano.trichord(grade.note).middle.pin.is_settled()
      and @piano.trichord(grade.note).middle.pin.pitch == grade.error
  }
  // Whichever method is added later, it can't move a graded note's middle pin, or give a grade for
  // a pitch that a hard blow wouldn't have left.
  claim every method {
    every grade in old @grades {
      @piano.wire(grade.note, :middle).pin == (old @piano).wire(grade.note, :middle).pin
    }
  }
  claim every method {
    every grade in @grades {
      grade.error == (old @piano).wire(grade.note, :middle).pin.foot
    }
  }
  // No grade rests on a string that she couldn't hear when it was given.
  claim every method {
    every grade in @grades[old @grades.size..] {
      is_audible(old @piano, grade.note, grade.reference)
    }
  }
  // A note inherits nothing from the fork, and otherwise the error of an earlier note.
  claim every at in 0..@grades.size { inherits_rightly(@grades, at) }
  // This and the other claims that aren't about methods are checked as a saved session is read.
  claim every grade in @grades { is_possible(@piano.trichord(grade.note), grade) }
  // Only a graded note's unison has a result, and that's true of its strings as they are now.
  // allow(slow-guard): there are only thirteen unisons to test.
  claim every note, tested in @unisons {
    @grades.any(it => it.note == note) and tested.fits(@piano.trichord(note))
  }
  // A result comes only from a hard blow on three open strings, so turning a pin back can't bring
  // one back. It goes only if an outer string's pitch changes.
  claim every method {
    every note: Note {
      was = (old @piano).trichord(note)
      @unisons.get(note) == (old @unisons).get(note) or match @unisons.get(note) {
        some(tested) => is_test_of(was, tested)
        none => any side in [Side.left, Side.right] {
          @piano.wire(note, side).pin.pitch != was.wire(side).pin.pitch
        }
      }
    }
  }

pub Session is Json

// Whether all three strings are open, and that's what a hard blow does to them.
pub spec fn is_test_of(strings: Trichord, tested: Unison) -> Bool {
  (left, right) = (strings.left.pin, strings.right.pin)
  tested.inherited == strings.middle.pin.foot
    and tested.left.pitch == left.foot
    and tested.left.sprang == -left.twist()
    and tested.right.pitch == right.foot
    and tested.right.sprang == -right.twist()
    and every side: Side { not strings.wire(side).is_muted }
}

// Whether no middle pin has moved, and no grade has been given, changed or withdrawn.
spec fn keeps_middles(was: Session, now: Session) -> Bool {
  now.grades == was.grades and every note: Note {
    now.piano.wire(note, :middle).pin == was.piano.wire(note, :middle).pin
  }
}

spec fn is_audible(piano: Piano, note: Note, reference: Source) -> Bool {
  not piano.wire(note, :middle).is_muted
    and if reference is :note(other) { not piano.wire(other, :middle).is_muted }
}

// Whether the note beats with its reference, and its pins could have given those figures.
fn is_possible(strings: Trichord, grade: Grade) -> Bool {
  middle = strings.middle.pin
  interval_between(grade.reference, :note(grade.note)) is not none
    and -middle.grip <= grade.sprang <= middle.grip
}

pub fn inherits_rightly(grades: [Grade], at: Size) -> Bool {
  require at < grades.size

  match grades[at].reference {
    :fork => grades[at].inherited == 0
    :note(note) => any earlier in 0..at {
      grades[earlier].note == note and grades[earlier].error == grades[at].inherited
    }
  }
}

pub fn Session.new(take piano: Piano) -> Session { Session { piano, grades: [] } }

pub fn Session.grade_of(self, note: Note) -> Grade? {
  claim every grade: Grade {
    (result == grade) == (@grades.has(grade) and grade.note == note)
  }

  @grades.first_where(it => it.note == note)
}

pub fn Session.is_graded(self, note: Note) -> Bool {
  claim result == (@grade_of(note) is not none)

  @grades.any(it => it.note == note)
}
