// Giving a grade, and what stands in its way.
part of session

// Something that she can put right. With `no_reference`, the note has none that's allowed, and a
// string that's `muted` is a middle one.
pub type Obstacle = no_reference | muted(Note)

pub fn Session.obstacles(self, note: Note, reference: Source?) -> List<Obstacle> {
  var found = List<Obstacle>()
  if not (reference is some(source) and @can_guide(source, note)) { found.push(:no_reference) }
  if @piano.wire(note, :middle).is_muted { found.push(:muted(note)) }
  if reference is some(:note(other)) and @piano.wire(other, :middle).is_muted {
    found.push(:muted(other))
  }

  found
}

pub type Refusal = already_graded | blocked(Obstacle)

// Why the note can't be graded from that reference, if it can't.
pub fn Session.refusal(self, note: Note, reference: Source) -> Refusal? {
  claim (result is none)
    == (not @is_graded(note)
      and @can_guide(reference, note)
      and is_audible(@piano, note, reference))

  if @is_graded(note) { return :already_graded }
  :blocked(try @obstacles(note, reference).first())
}

// Gives the note a firm test blow, and then grades what's left.
pub fn Session.grade(edit self, note: Note, reference: Source) -> Grade {
  spec middle = (old @piano).wire(note, :middle)

  claim succeeds == (old @refusal(note, reference) is none)
  claim if fails { identical(self, old self) } else { @grades == old @grades + [result] }
  claim if succeeds { result.note == note and result.reference == reference }
  claim identical(@unisons, old @unisons)

  // Twist earns no credit, however right the string sounded before the blow.
  claim if succeeds { is_struck(old @piano, @piano, note) }
  claim if succeeds {
    result.error == middle.pin.foot and result.sprang == -middle.pin.twist()
  }

  if @refusal(note, reference) is some(refusal) { fail refusal }

  inherited = @error_of(reference)
  before = @piano.wire(note, :middle).pin.pitch
  @strike_hard(note)
  error = @piano.wire(note, :middle).pin.pitch
  grade = Grade { note, reference, error, inherited, sprang: error - before }
  @grades.push(grade)
  grade
}
