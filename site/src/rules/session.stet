// One sitting at one piano: the state of its strings, the grades given so far, and the results of
// the unisons that have been tested.
import json { Json }
import ./grades { Grade }
import ./notes { Note, Source, interval_between, usual_order }
import ./overtones { Pitch }
import ./piano { Piano, Side, Trichord, Wire, differ_only_at, is_struck }
import ./pin { Pin, Turn }
import ./unison { Outer, Unison }

// The grades are in the order that they were given.
pub type Session {
  pub readonly piano: Piano,
  pub readonly grades: List<Grade>,
  pub readonly unisons: Map<Note, Unison> = Map(),
}
  // No note is graded twice, and a grade is never changed or withdrawn.
  // allow(slow-guard): there are only thirteen notes to grade.
  claim every later in 0..@grades.size {
    every earlier in 0..later { @grades[earlier].note != @grades[later].note }
  }
  claim every method {
    @grades.size >= old @grades.size and @grades[..old @grades.size] == old @grades
  }
  // A graded note's middle pin has no twist left, and stays at the pitch that it was graded at.
  claim every grade in @grades {
    @piano.trichord(grade.note).middle.pin.is_settled()
      and @piano.trichord(grade.note).middle.pin.pitch == grade.error
  }
  // Whichever method is added later, it can't move a graded note's middle pin, or give a grade for
  // a pitch that a hard blow wouldn't have left.
  claim every method {
    every grade in old @grades {
      @piano.wire(grade.note, :middle).pin == (old @piano).wire(grade.note, :middle).pin
    }
  }
  claim every method {
    every grade in @grades {
      grade.error == (old @piano).wire(grade.note, :middle).pin.foot
    }
  }
  // No grade rests on a string that she couldn't hear when it was given.
  claim every method {
    every grade in @grades[old @grades.size..] {
      is_audible(old @piano, grade.note, grade.reference)
    }
  }
  // A note inherits nothing from the fork, and otherwise the error of an earlier note.
  claim every at in 0..@grades.size { inherits_rightly(@grades, at) }
  // This and the other claims that aren't about methods are checked as a saved session is read.
  claim every grade in @grades { is_possible(@piano.trichord(grade.note), grade) }
  // Only a graded note's unison has a result, and that's true of its strings as they are now.
  // allow(slow-guard): there are only thirteen unisons to test.
  claim every note, tested in @unisons {
    @grades.any(it => it.note == note) and tested.fits(@piano.trichord(note))
  }
  // A result comes only from a hard blow on three open strings, so turning a pin back can't bring
  // one back. It goes only if an outer string's pitch changes.
  claim every method {
    every note: Note {
      was = (old @piano).trichord(note)
      @unisons.get(note) == (old @unisons).get(note) or match @unisons.get(note) {
        some(tested) => is_test_of(was, tested)
        none => any side in [Side.left, Side.right] {
          @piano.wire(note, side).pin.pitch != was.wire(side).pin.pitch
        }
      }
    }
  }

pub Session is Json

// Whether all three strings are open, and that's what a hard blow does to them.
pub spec fn is_test_of(strings: Trichord, tested: Unison) -> Bool {
  (left, right) = (strings.left.pin, strings.right.pin)
  tested.inherited == strings.middle.pin.foot
    and tested.left.pitch == left.foot
    and tested.left.sprang == -left.twist()
    and tested.right.pitch == right.foot
    and tested.right.sprang == -right.twist()
    and every side: Side { not strings.wire(side).is_muted }
}

// Whether no middle pin has moved, and no grade has been given, changed or withdrawn.
spec fn keeps_middles(was: Session, now: Session) -> Bool {
  now.grades == was.grades and every note: Note {
    now.piano.wire(note, :middle).pin == was.piano.wire(note, :middle).pin
  }
}

spec fn is_audible(piano: Piano, note: Note, reference: Source) -> Bool {
  not piano.wire(note, :middle).is_muted
    and if reference is :note(other) { not piano.wire(other, :middle).is_muted }
}

// Whether the note beats with its reference, and its pins could have given those figures.
fn is_possible(strings: Trichord, grade: Grade) -> Bool {
  middle = strings.middle.pin
  interval_between(grade.reference, :note(grade.note)) is not none
    and -middle.grip <= grade.sprang <= middle.grip
}

pub fn inherits_rightly(grades: [Grade], at: Size) -> Bool {
  require at < grades.size

  match grades[at].reference {
    :fork => grades[at].inherited == 0
    :note(note) => any earlier in 0..at {
      grades[earlier].note == note and grades[earlier].error == grades[at].inherited
    }
  }
}

pub fn Session.new(take piano: Piano) -> Session { Session { piano, grades: [] } }

pub fn Session.grade_of(self, note: Note) -> Grade? {
  claim every grade: Grade {
    (result == grade) == (@grades.has(grade) and grade.note == note)
  }

  @grades.first_where(it => it.note == note)
}

pub fn Session.is_graded(self, note: Note) -> Bool {
  claim result == (@grade_of(note) is not none)

  @grades.any(it => it.note == note)
}

pub fn Session.next_note(self) -> Note? {
  // Whatever order she has worked in, she's never left with a note that nothing can guide.
  claim match result {
    none => every note: Note { @is_graded(note) }
    some(next) => not @is_graded(next) and @can_guide(next.usual_reference(), next)
  }

  usual_order.first_where(note => not @is_graded(note))
}

// Where "Next" puts the lever: on every middle pin first, and then on the lowest untested unison.
pub fn Session.next_pin(self) -> (Note, Side)? {
  claim match @next_note() {
    some(note) => result == some((note, Side.middle))
    none => match result {
      none => every note: Note { @unisons.has(note) }
      some((note, side)) => side == :left and not @unisons.has(note) and every lower: Note {
        if Int(lower) < Int(note) { @unisons.has(lower) }
      }
    }
  }

  if @next_note() is some(note) { return (note, :middle) }
  (try Note.all.first_where(note => not @unisons.has(note)), :left)
}

// A note can be tuned from the fork or from a graded note, as long as the two have a beat to count.
pub fn Session.can_guide(self, reference: Source, note: Note) -> Bool {
  // The distances are those of the two thirds, the fourth, the fifth, the major sixth and the
  // octave.
  claim result == match reference {
    :fork => note == :a3
    :note(other) => @is_graded(other) and (Int(other) - Int(note)).abs() is 3 | 4 | 5 | 7 | 9 | 12
  }

  is_fixed = match reference {
    :fork => true
    :note(other) => other != note and @is_graded(other)
  }

  is_fixed and interval_between(reference, :note(note)) is not none
}

// What `note` can be tuned from, with its usual reference first.
pub fn Session.references_for(self, note: Note) -> List<Source> {
  claim every source: Source { result.has(source) == @can_guide(source, note) }
  claim if @can_guide(note.usual_reference(), note) { result.first() == note.usual_reference() }

  others = Note.all.map(other => Source.note(other)).filter(it => it != note.usual_reference())

  // These steps show that no allowed reference is missing from the candidates.
  prove every other: Note {
    Note.all.map(it => Source.note(it))[Int(other)] == :note(other)
  }

  prove every other: Note {
    others.has(:note(other)) or note.usual_reference() == :note(other)
  }

  candidates = [note.usual_reference()] + others
  prove every source: Source {
    if @can_guide(source, note) { candidates.has(source) }
  }

  candidates.filter(it => @can_guide(it, note))
}

pub type Stroke = turn(Turn) | settle

// Whether `now` is `was` after that stroke of the lever.
spec fn is_worked(was: Pin, now: Pin, stroke: Stroke) -> Bool {
  now.grip == was.grip and now.found_at == was.found_at and match stroke {
    :turn(amount) => now.pitch == (was.pitch + amount).clamp(-250, 250)
      and now.foot == was.foot.clamp(now.pitch - was.grip, now.pitch + was.grip)
    :settle => now.pitch == was.pitch - (was.pitch - was.foot) / 4 and now.foot == now.pitch
  }
}

pub fn Session.is_locked(self, note: Note, side: Side) -> Bool {
  side == :middle and @is_graded(note)
}

// Puts the lever on one pin. A graded note's middle pin is left alone.
pub fn Session.work_pin(edit self, note: Note, side: Side, stroke: Stroke) {
  spec was = (old @piano).wire(note, side)
  spec was_locked = side == :middle and old @is_graded(note)

  claim if was_locked { identical(self, old self) }
  claim if not was_locked { is_worked(was.pin, @piano.wire(note, side).pin, stroke) }
  claim @piano.wire(note, side).is_muted == was.is_muted
  claim differ_only_at(old @piano, @piano, note, side) and @grades == old @grades
  claim if old @is_graded(note) { keeps_middles(old self, self) }
  claim every other: Note {
    has_moved = other == note and @piano.wire(note, side).pin.pitch != was.pin.pitch
    @unisons.get(other) == if has_moved { none } else { (old @unisons).get(other) }
  }

  if @is_locked(note, side) { return }
  edit pin = @piano.trichord(note).wire(side).pin
  before = pin.pitch
  match stroke {
    :turn(amount) => pin.turn(amount)
    :settle => pin.settle()
  }

  if pin.pitch != before { _ = @unisons.swap_remove(note) }
}

pub fn Session.set_mute(edit self, note: Note, side: Side, is_muted: Bool) {
  claim @piano.wire(note, side) == Wire { pin: (old @piano).wire(note, side).pin, is_muted }
  claim differ_only_at(old @piano, @piano, note, side) and @grades == old @grades
  claim identical(@unisons, old @unisons)

  @piano.trichord(note).wire(side).is_muted = is_muted
}

pub fn Session.open_strings(edit self, note: Note) {
  claim every other: Note {
    every side: Side {
      was = (old @piano).wire(other, side)
      @piano.wire(other, side) == if other == note { Wire { ..was, is_muted: false } } else { was }
    }
  }

  claim @grades == old @grades and identical(@unisons, old @unisons)

  for side in Side.all { @set_mute(note, side, false) }
}

// Lays or lifts the felt strip, which mutes the outer strings of every note.
pub fn Session.set_strip(edit self, is_in: Bool) {
  claim every note: Note {
    every side: Side {
      was = (old @piano).wire(note, side)
      @piano.wire(note, side) == if side == :middle { was } else { Wire { ..was, is_muted: is_in } }
    }
  }

  claim @piano.has_strip() == is_in and @grades == old @grades
  claim identical(@unisons, old @unisons)

  for note in Note.all {
    @set_mute(note, :left, is_in)
    @set_mute(note, :right, is_in)
  }
}

// A hard blow for practice, which isn't graded.
pub fn Session.strike_hard(edit self, note: Note) {
  claim is_struck(old @piano, @piano, note) and @grades == old @grades
  claim if old @is_graded(note) { keeps_middles(old self, self) }
  claim identical(@unisons, old @unisons)

  @piano.trichord(note).strike_hard()
}

pub type Refusal = already_graded | bad_reference | muted

// Why the note can't be graded from that reference, if it can't.
pub fn Session.refusal(self, note: Note, reference: Source) -> Refusal? {
  claim (result is none)
    == (not @is_graded(note)
      and @can_guide(reference, note)
      and is_audible(@piano, note, reference))

  if @is_graded(note) { return :already_graded }
  if not @can_guide(reference, note) { return :bad_reference }
  if @piano.wire(note, :middle).is_muted { return :muted }
  if reference is :note(other) and @piano.wire(other, :middle).is_muted { return :muted }
  none
}

// Gives the note a firm test blow, and then grades what's left.
pub fn Session.grade(edit self, note: Note, reference: Source) -> Grade {
  spec middle = (old @piano).wire(note, :middle)

  claim succeeds == (old @refusal(note, reference) is none)
  claim if fails { identical(self, old self) } else { @grades == old @grades + [result] }
  claim if succeeds { result.note == note and result.reference == reference }
  claim identical(@unisons, old @unisons)

  // Twist earns no credit, however right the string sounded before the blow.
  claim if succeeds { is_struck(old @piano, @piano, note) }
  claim if succeeds {
    result.error == middle.pin.foot and result.sprang == -middle.pin.twist()
  }

  if @refusal(note, reference) is some(refusal) { fail refusal }

  inherited = @error_of(reference)
  before = @piano.wire(note, :middle).pin.pitch
  @strike_hard(note)
  error = @piano.wire(note, :middle).pin.pitch
  grade = Grade { note, reference, error, inherited, sprang: error - before }
  @grades.push(grade)
  grade
}

// How far a reference is from true pitch.
pub fn Session.error_of(self, source: Source) -> Pitch {
  match source {
    :fork => 0
    :note(note) => @piano.wire(note, :middle).pin.pitch
  }
}

pub fn Session.can_test_unison(self, note: Note) -> Bool {
  claim result == (@is_graded(note) and every side: Side { not @piano.wire(note, side).is_muted })

  @is_graded(note) and @piano.trichord(note).is_open()
}

// Gives the note a hard blow, and records how its strings then agree. If that's refused, there's
// no blow either.
pub fn Session.test_unison(edit self, note: Note) {
  claim if old @can_test_unison(note) {
    is_struck(old @piano, @piano, note)
      and @unisons.get(note) is some(tested)
      and is_test_of((old @piano).trichord(note), tested)
  } else {
    identical(self, old self)
  }

  claim every other: Note {
    other == note or @unisons.get(other) == (old @unisons).get(other)
  }

  claim keeps_middles(old self, self)

  if not @can_test_unison(note) { return }
  was = copy @piano.trichord(note)
  @strike_hard(note)
  now = @piano.trichord(note)
  @unisons[note] = Unison {
    inherited: now.middle.pin.pitch,
    left: Outer { pitch: now.left.pin.pitch, sprang: now.left.pin.pitch - was.left.pin.pitch },
    right: Outer { pitch: now.right.pin.pitch, sprang: now.right.pin.pitch - was.right.pin.pitch },
  }
}
