import ./piano { neglected }
import ./samples { graded, piano_with }

test "a grade is taken after the blow, so a twisted pin loses its twist first" {
  var session = Session(piano_with([(:a3, -60)]))
  session.work_pin(:a3, :middle, :turn(60))
  grade = session.grade(:a3, :fork)
  expect (grade.error, grade.sprang, grade.verdict()) == (-20, -20, :off)
}

test "the test blow shakes the outer strings too" {
  var session = Session(piano_with([]))
  session.set_mute(:a3, :left, false)
  session.work_pin(:a3, :left, :turn(35))
  _ = session.grade(:a3, :fork)
  expect session.piano.wire(:a3, :left).pin.pitch == 15
}

test "a graded note can't be graded again, or have its middle string retuned" {
  var session = graded([(:a3, :fork, 7)])
  expect session.grade(:a3, :fork) fails :already_graded
  session.work_pin(:a3, :middle, :turn(-70))
  expect session.piano.wire(:a3, :middle).pin.pitch == 7
}

test "a note needs a graded reference that beats with it, and both middle strings open" {
  var session = graded([(:a3, :fork, 0)])
  expect session.grade(:g3, :note(:d4)) fails :blocked(:no_reference)
  expect session.grade(:b3, :note(:a3)) fails :blocked(:no_reference)
  expect session.grade(:d4, :fork) fails :blocked(:no_reference)
  session.set_mute(:d4, :middle, true)
  expect session.grade(:d4, :note(:a3)) fails :blocked(:muted(:d4))
  session.set_mute(:a3, :middle, true)
  expect session.grade(:e4, :note(:a3)) fails :blocked(:muted(:a3))
}

test "a grade keeps what was inherited apart from what's new" {
  session = graded([(:a3, :fork, 12), (:d4, :note(:a3), 12), (:g3, :note(:d4), 5)])
  expect session.grades.map(it => (it.inherited, it.introduced(), it.verdict()))
    == [(0, 12, :off), (12, 0, :clean), (12, -7, :close)]
}

test "the usual reference is offered first, and then any other that's been graded" {
  session = graded([(:a3, :fork, 0), (:d4, :note(:a3), 0), (:c4, :note(:a3), 0)])
  expect session.references_for(:f3) == [:note(:c4), :note(:a3), :note(:d4)]
  expect session.references_for(:g_sharp3) == [:note(:c4)]
  expect session.references_for(:d_sharp4) == [:note(:c4)]
  expect graded([]).references_for(:d4).is_empty()
  expect session.next_note() == :g3
}

test "the strip mutes the outer strings, and leaves the middle ones as they were" {
  var session = Session(neglected(1))
  session.set_mute(:c4, :middle, true)
  session.set_strip(true)
  expect session.piano.has_strip()
  session.set_strip(false)
  expect session.piano.trichords.all(it => not it.left.is_muted and not it.right.is_muted)
  expect Note.all.filter(note => session.piano.wire(note, :middle).is_muted) == [:c4]
}

// A session as it's saved, without its claims.
data Unchecked { piano: Piano, grades: List<Grade> }
Unchecked is Json

// A3 is true and graded, and each other middle string is 0.9 cents above its outer ones.
fn is_readable(note: Note, reference: Source, sprang: Int) -> Bool {
  others = Note.all.filter(it => it != :a3)
  var session = Session(piano_with(others.map(it => (it, Pitch(9)))))
  first = session.grade(:a3, :fork)
  second = Grade { note, reference, error: 9, inherited: 0, sprang }
  text = json.encode(Unchecked { piano: session.piano, grades: [first, second] })
  json.try_decode<Session>(text)?.grades.size == 2
}

test "a saved grade is read only if its reference could have guided it" {
  (note, reference) = (each(Note.all), each(Source.fork, :note(:a3), :note(:d4)))
  is_possible = reference == :note(:a3) and note is :f3 | :f_sharp3 | :c4 | :c_sharp4 | :d4 | :e4
  expect is_readable(note, reference, 0) == is_possible
}

test "a saved grade is read only if its figures fit the pins" (sprang: Int) {
  expect is_readable(:d4, :note(:a3), sprang) == (-20 <= sprang <= 20)
}

expect [-21, -20, 20, 21].map(sprang => is_readable(:d4, :note(:a3), sprang))
  == [false, true, true, false]
