import ./notes
import ./overtones { Pitch }
import ./samples { branching, graded, octave_with, repeating }

test "a note's lineage follows its references, and not the order of work" {
  expect lineage(branching(), :c4).map(it => (it.note, it.introduced()))
    == [(:a3, 2), (:d4, -3), (:g3, 18), (:c4, 2)]
  expect lineage(branching(), :b3).map(it => it.note) == [:a3, :e4, :b3]
  expect lineage(branching(), :f_sharp3).is_empty()
}

test "an error is passed down its own branch alone" {
  expect heirs(branching(), :g3) == [:c4, :f3, :a_sharp3, :f4]
  expect heirs(branching(), :e4) == [:b3]
  expect heirs(branching(), :f4).is_empty()
}

test "the worst slip is where an error began, and not where it's largest" {
  expect worst_slip(branching())?.note == :g3
  expect worst_slip(graded([(:a3, :fork, 0)])) is none
  expect worst_slip(graded([])) is none
}

test "of two equal slips, the earlier is named" {
  expect worst_slip(graded([(:a3, :fork, 5), (:d4, :note(:a3), 0)]))?.note == :a3
}

test "a tenth of a cent at each step adds up where the circle closes" {
  errors: List<Pitch> = List.filled_by(13, at => at)
  expect seams(octave_with(repeating(errors))) == [
    Seam { lower: :a3, upper: :e4, excess: 11 },
    Seam { lower: :c4, upper: :f4, excess: 9 },
    Seam { lower: :a_sharp3, upper: :f4, excess: 7 },
  ]
}

// Each step grades one of the notes that can be graded next, from one of its possible references.
data Pick { note: u8, reference: u8, error: Pitch }

fn any_chain(picks: [Pick]) -> List<(Note, notes.Source, Pitch)> {
  var links = List<(Note, notes.Source, Pitch)>()
  for pick in picks {
    session = graded(links)
    open = Note.all.filter(it => not session.is_graded(it) and session.references_for(it).size > 0)
    if open.is_empty() { break }
    note = open[Int(pick.note) % open.size]
    offered = session.references_for(note)
    links.push((note, offered[Int(pick.reference) % offered.size], pick.error))
  }

  links
}

test "a further slip at one note would have moved that note and its heirs alone" (
  picks: List<Pick>,
) {
  session = graded(any_chain(picks))
  for slip in session.grades {
    // The same work is done again, with every other note as far from its reference as before. One
    // that ended true passes nothing on.
    var passed_on = Map<notes.Source, Int>(), moved = List<Note>()
    passed_on[:fork] = 0
    for grade in session.grades {
      own = grade.error - grade.inherited + if grade.note == slip.note { 1 } else { 0 }
      error = (passed_on.get(grade.reference) else panic("it's graded earlier")) + own
      if error != grade.error { moved.push(grade.note) }
      passed_on[:note(grade.note)] = if grade.error == 0 { 0 } else { error }
    }

    expect moved == [slip.note] + heirs(session, slip.note)
  }
}
