// What moves a pin: the lever, and a hard blow.
part of session

pub type Stroke = turn(Turn) | settle

// Whether `now` is `was` after that stroke of the lever.
spec fn is_worked(was: Pin, now: Pin, stroke: Stroke) -> Bool {
  now.grip == was.grip and now.found_at == was.found_at and match stroke {
    :turn(amount) => now.pitch == (was.pitch + amount).clamp(-250, 250)
      and now.foot == was.foot.clamp(now.pitch - was.grip, now.pitch + was.grip)
    :settle => now.pitch == was.pitch - (was.pitch - was.foot) / 4 and now.foot == now.pitch
  }
}

pub fn Session.is_locked(self, note: Note, side: Side) -> Bool {
  side == :middle and @is_graded(note)
}

// Puts the lever on one pin. A graded note's middle pin is left alone.
pub fn Session.work_pin(edit self, note: Note, side: Side, stroke: Stroke) {
  spec was = (old @piano).wire(note, side)
  spec was_locked = side == :middle and old @is_graded(note)

  claim if was_locked { identical(self, old self) }
  claim if not was_locked { is_worked(was.pin, @piano.wire(note, side).pin, stroke) }
  claim @piano.wire(note, side).is_muted == was.is_muted
  claim differ_only_at(old @piano, @piano, note, side) and @grades == old @grades
  claim if old @is_graded(note) { keeps_middles(old self, self) }
  claim every other: Note {
    has_moved = other == note and @piano.wire(note, side).pin.pitch != was.pin.pitch
    @unisons.get(other) == if has_moved { none } else { (old @unisons).get(other) }
  }

  if @is_locked(note, side) { return }
  edit pin = @piano.trichord(note).wire(side).pin
  before = pin.pitch
  match stroke {
    :turn(amount) => pin.turn(amount)
    :settle => pin.settle()
  }

  if pin.pitch != before { _ = @unisons.swap_remove(note) }
}

// A hard blow for practice, which isn't graded.
pub fn Session.strike_hard(edit self, note: Note) {
  claim is_struck(old @piano, @piano, note) and @grades == old @grades
  claim if old @is_graded(note) { keeps_middles(old self, self) }
  claim identical(@unisons, old @unisons)

  @piano.trichord(note).strike_hard()
}
