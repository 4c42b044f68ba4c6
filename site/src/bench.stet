// The note in hand, and the work that she can do on the piano with the lever, the mutes and a blow.
import ./playing
import ./rules/coach_after_grade
import ./rules/coach_before_grade
import ./rules/notes { Note, Source }
import ./rules/piano { Side }
import ./rules/session { Stroke }
import ./rules/sitting { Sitting }
import ./saving

pub live session = saving.sitting.session
pub live note = saving.sitting.note
pub live side = saving.sitting.side
pub live is_by_ear = saving.sitting.is_by_ear
pub live wire = @session.piano.wire(@note, @side)
pub live reference = saving.sitting.reference()
pub live grade = @session.grade_of(@note)
pub live is_locked = @session.is_locked(@note, @side)

// How far the last hard blow moved the string under the lever, until the lever is used again.
pub var sprang: Int? = none

pub live advice_before_grade = coach_before_grade.advise(saving.sitting, playing.held)
pub live advice_after_grade = coach_after_grade.advise(saving.sitting, playing.held)

pub live can_grade = @reference is some(source) and @session.refusal(@note, source) is none
pub live can_test_unison = @session.can_test_unison(@note)

pub fn forget_blow() { @sprang = none }

// Changes the note and the pin that this tab shows the lever on. Another tab may have moved the
// lever since, so going by the saved sitting's own would change one that she isn't looking at.
fn change_in_hand(make_change: pure fn(edit Sitting, Note, Side)) {
  (shown_note, shown_side) = (@note, @side)
  saving.change(it => make_change(edit it, shown_note, shown_side))
}

pub fn move_lever(note: Note, side: Side) {
  saving.change(it => it.move_lever(note, side))
  forget_blow()
  playing.follow_job()
}

pub fn choose_reference(source: Source) {
  change_in_hand((it, note, _) => it.chosen_references[note] = source)
  playing.follow_job()
}

pub fn set_by_ear(is_on: Bool) { saving.change(it => it.is_by_ear = is_on) }

pub fn set_mute(note: Note, side: Side, is_muted: Bool) {
  saving.change(it => it.session.set_mute(note, side, is_muted))
}

pub fn open_strings() {
  change_in_hand((it, note, _) => it.session.open_strings(note))
}

pub fn toggle_strip() {
  is_in = not @session.piano.has_strip()
  saving.change(it => it.session.set_strip(is_in))
}

pub fn work_pin(stroke: Stroke) {
  change_in_hand((it, note, side) => it.work_pin(note, side, stroke))
  forget_blow()
}

pub fn strike_hard() {
  before = @wire.pin.pitch
  change_in_hand((it, note, _) => it.session.strike_hard(note))
  show_blow(before)
}

pub fn test_unison() {
  if not @can_test_unison { return }
  (tested, before) = (@note, @wire.pin.pitch)
  change_in_hand((it, note, _) => it.session.test_unison(note))

  // The change is made to the newest saved work, in which another tab may have muted a string
  // or moved the lever.
  if @session.can_test_unison(tested) { show_blow(before) }
}

// A blow is felt through the lever, as well as heard.
pub fn show_blow(pitch_before: Int) {
  @sprang = @wire.pin.pitch - pitch_before
  playing.sound_blow(@note)
}
