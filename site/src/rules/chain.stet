// Follows errors along the chain of reference notes.
import ./grades { Grade }
import ./notes { Note, interval_between }
import ./session { Session }

spec fn is_chain(links: [Grade]) -> Bool {
  links.size > 0
    and links[0].reference == :fork
    and every at in 1..links.size { links[at].reference == :note(links[at - 1].note) }
}

// The grades that a note's pitch came through, from the fork's to its own.
pub fn lineage(session: Session, note: Note) -> List<Grade> {
  claim result.is_empty() == not session.is_graded(note)
  claim every link in result { session.grades.has(link) }

  // The errors that began along the chain account for the whole of the note's, and no more.
  claim if result.last() is some(own) {
    is_chain(result) and own.note == note and result.sum(link => link.introduced()) == own.error
  }

  at = session.grades.find_where(grade => grade.note == note) else return []
  lineage_at(session, at)
}

fn lineage_at(session: Session, at: Size) -> List<Grade> {
  require at < session.grades.size
  decreases at
  claim is_chain(result) and result.last() == session.grades[at]
  claim every link in result { session.grades.has(link) }
  claim result.sum(link => link.introduced()) == session.grades[at].error

  grade = session.grades[at]
  :note(reference) = grade.reference else return [grade]
  parent = session.grades[..at].find_where(it => it.note == reference)
    else panic("a reference is graded before the notes that are tuned from it")
  lineage_at(session, parent) + [grade]
}

// The later notes that inherited whatever began at `note`, in the order that they were graded.
pub fn heirs(session: Session, note: Note) -> List<Note> {
  session.grades.map(grade => grade.note).filter(later => {
    later != note and lineage(session, later).any(link => link.note == note)
  })
}

// The grade at which the largest error began. It's none if no error began anywhere.
pub fn worst_slip(session: Session) -> Grade? {
  claim match result {
    none => every grade in session.grades { grade.introduced() == 0 }
    some(worst) => session.grades.has(worst)
      and worst.introduced() != 0
      and every grade in session.grades { grade.introduced().abs() <= worst.introduced().abs() }
  }

  worst = try session.grades.max_by(grade => grade.introduced().abs())
  if worst.introduced() == 0 { none } else { worst }
}

// A fourth or a fifth whose notes were each tuned from something else. `excess` is how much wider
// it is than it should be, in tenths of a cent.
pub data Seam { lower: Note, upper: Note, excess: Int }

// The seams are where the circle has to close, and so where errors come to light. The worst is
// first.
pub fn seams(session: Session) -> List<Seam> {
  var found = List<Seam>()
  for lower in session.grades {
    for upper in session.grades {
      if is_seam(lower, upper) {
        found.push(Seam { lower: lower.note, upper: upper.note, excess: upper.error - lower.error })
      }
    }
  }

  found.sorted_by(seam => -seam.excess.abs())
}

fn is_seam(lower: Grade, upper: Grade) -> Bool {
  Int(lower.note) < Int(upper.note)
    and interval_between(:note(lower.note), :note(upper.note)) is some(:fourth | :fifth)
    and lower.reference != :note(upper.note)
    and upper.reference != :note(lower.note)
}
