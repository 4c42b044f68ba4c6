// Follows errors along the chain of reference notes.
import ./grades { Grade }
import ./notes { Note, interval_between }
import ./session { Session, inherits_rightly }

spec fn is_chain(links: [Grade]) -> Bool {
  links.size > 0
    and links[0].reference == :fork
    and every at in 1..links.size { links[at].reference == :note(links[at - 1].note) }
}

// The grades that a note's pitch came through, from the fork's to its own.
pub fn lineage(session: Session, note: Note) -> List<Grade> {
  claim result.is_empty() == not session.is_graded(note)
  claim every link in result { session.grades.has(link) }

  // The errors that began along the chain account for the whole of the note's, and no more.
  claim if result.last() is some(own) {
    is_chain(result) and own.note == note and result.sum(link => link.introduced()) == own.error
  }

  at = session.grades.find_where(grade => grade.note == note) else return []
  lineage_at(session, at)
}

fn lineage_at(session: Session, at: Size) -> List<Grade> {
  require at < session.grades.size
  decreases at
  claim never panics except ["deep recursion"]
  claim is_chain(result) and result.last() == session.grades[at]
  claim every link in result { session.grades.has(link) }
  claim result.sum(link => link.introduced()) == session.grades[at].error

  grade = session.grades[at]
  :note(reference) = grade.reference else return [grade]
  prove inherits_rightly(session.grades, at)

  // So the search below always finds the reference.
  prove session.grades[..at].any(it => it.note == reference)
  parent = session.grades[..at].find_where(it => it.note == reference)
    else panic("a reference is graded before the notes that are tuned from it")
  lineage_at(session, parent) + [grade]
}

// Whether `found` has each of these notes just when it took an error from `note`, or from another
// that's been found.
spec fn passes_down(grades: [Grade], note: Note, found: [Note]) -> Bool {
  every grade in grades {
    found.has(grade.note)
      == (grade.inherited != 0
        and grade.reference is :note(from)
        and (from == note or found.has(from)))
  }
}

spec fn is_in_order_of_work(session: Session, all: [Note]) -> Bool {
  every later in 0..all.size {
    every earlier in 0..later {
      place_of(session, all[earlier]) < place_of(session, all[later])
    }
  }
}

spec fn place_of(session: Session, note: Note) -> Int {
  session.grades.find_where(grade => grade.note == note) else -1
}

// The later notes that inherited whatever began at `note`, in the order that they were graded. An
// error stops at a note that ended true.
pub fn heirs(session: Session, note: Note) -> List<Note> {
  claim passes_down(session.grades, note, result)
  claim every heir in result { session.is_graded(heir) }
  claim is_in_order_of_work(session, result)

  // A note that inherited no error is never said to have inherited this one.
  claim every grade in session.grades {
    if grade.inherited == 0 { not result.has(grade.note) }
  }

  // No note is said to have inherited from itself, or from one that hadn't been graded yet.
  claim every at, grade in session.grades {
    if result.has(grade.note) { session.grades[..at].any(earlier => earlier.note == note) }
  }

  var found = List<Note>()
  for done, grade in session.grades {
    // A reference is graded before its heirs, so one pass is enough to find them all.
    invariant passes_down(session.grades[..done], note, found)
    invariant is_in_order_of_work(session, found)
    invariant every heir in found { session.grades[..done].any(it => it.note == heir) }

    if grade.inherited == 0 { continue }
    if grade.reference is :note(from) and (from == note or found.has(from)) {
      found.push(grade.note)
    }
  }

  found
}

// The heirs of `note` at which its error was canceled, in the order that they were graded.
pub fn canceled_at(session: Session, note: Note) -> List<Note> {
  claim every other: Note {
    result.has(other)
      == (heirs(session, note).has(other) and session.piano.wire(other, :middle).pin.pitch == 0)
  }

  heirs(session, note).filter(heir => session.grade_of(heir)?.error == 0)
}

// Whether one of these links is `note`, and neither it nor any after it ended true.
spec fn carries(links: [Grade], note: Note) -> Bool {
  any began in 0..links.size {
    links[began].note == note and every at in began..links.size { links[at].error != 0 }
  }
}

// The two halves of the debrief agree: a note is an heir just when its chain passes through `note`,
// and neither that nor any note between them ended true.
pub proof fn heirs_agree_with_lineage(session: Session, note: Note, later: Note) {
  spec links = lineage(session, later)

  claim heirs(session, note).has(later)
    == (links.size > 0 and carries(links[..links.size - 1], note))

  if links.size > 0 { passes_along(session, note, heirs(session, note), links) }
}

proof fn passes_along(session: Session, note: Note, found: [Note], links: [Grade]) {
  require passes_down(session.grades, note, found)
  require is_chain(links) and every link in links { session.grades.has(link) }
  decreases links.size

  spec before = links[..links.size - 1]

  claim found.has(links[links.size - 1].note) == carries(before, note)

  if before.size > 0 { passes_along(session, note, found, before) }
}

// The grade at which the largest error began. It's none if no error began anywhere.
pub fn worst_slip(session: Session) -> Grade? {
  claim match result {
    none => every grade in session.grades { grade.introduced() == 0 }
    some(worst) => session.grades.has(worst)
      and worst.introduced() != 0
      and every grade in session.grades { grade.introduced().abs() <= worst.introduced().abs() }
  }

  worst = try session.grades.max_by(grade => grade.introduced().abs())
  if worst.introduced() == 0 { none } else { worst }
}

// A fourth or a fifth whose notes were each tuned from something else. `excess` is how much wider
// it is than it should be, in tenths of a cent.
pub data Seam { lower: Note, upper: Note, excess: Int }

spec fn closes_circle(session: Session, seam: Seam) -> Bool {
  lower = session.grade_of(seam.lower) else return false
  upper = session.grade_of(seam.upper) else return false
  Int(seam.upper) - Int(seam.lower) is 5 | 7
    and lower.reference != :note(seam.upper)
    and upper.reference != :note(seam.lower)
    and seam.excess == upper.error - lower.error
}

// The seams are where the circle has to close, and so where errors come to light. The worst is
// first.
pub fn seams(session: Session) -> List<Seam> {
  claim every seam: Seam { result.has(seam) == closes_circle(session, seam) }
  claim every at in 1..result.size { result[at - 1].excess.abs() >= result[at].excess.abs() }

  var found = List<Seam>()
  for row, lower in session.grades {
    for column, upper in session.grades {
      invariant every seam: Seam {
        found.has(seam)
          == (closes_circle(session, seam)
            and (session.grades[..row].any(it => it.note == seam.lower)
              or (seam.lower == lower.note
                and session.grades[..column].any(it => it.note == seam.upper))))
      }

      if is_seam(lower, upper) {
        found.push(Seam { lower: lower.note, upper: upper.note, excess: upper.error - lower.error })
      }
    }
  }

  found.sorted_by(seam => -seam.excess.abs())
}

fn is_seam(lower: Grade, upper: Grade) -> Bool {
  Int(lower.note) < Int(upper.note)
    and interval_between(:note(lower.note), :note(upper.note)) is some(:fourth | :fifth)
    and lower.reference != :note(upper.note)
    and upper.reference != :note(lower.note)
}
