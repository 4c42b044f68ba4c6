// Testing a graded note's unison.
part of session

pub fn Session.can_test_unison(self, note: Note) -> Bool {
  claim result == (@is_graded(note) and every side: Side { not @piano.wire(note, side).is_muted })

  @is_graded(note) and @piano.trichord(note).is_open()
}

// Gives the note a hard blow, and records how its strings then agree. If that's refused, there's
// no blow either.
pub fn Session.test_unison(edit self, note: Note) {
  claim if old @can_test_unison(note) {
    is_struck(old @piano, @piano, note)
      and @unisons.get(note) is some(tested)
      and is_test_of((old @piano).trichord(note), tested)
  } else {
    identical(self, old self)
  }

  claim every other: Note {
    other == note or @unisons.get(other) == (old @unisons).get(other)
  }

  claim keeps_middles(old self, self)

  if not @can_test_unison(note) { return }
  was = copy @piano.trichord(note)
  @strike_hard(note)
  now = @piano.trichord(note)
  @unisons[note] = Unison {
    inherited: now.middle.pin.pitch,
    left: Outer { pitch: now.left.pin.pitch, sprang: now.left.pin.pitch - was.left.pin.pitch },
    right: Outer { pitch: now.right.pin.pitch, sprang: now.right.pin.pitch - was.right.pin.pitch },
  }
}
