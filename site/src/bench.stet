// The page's state: the sitting, which is saved at each change, and what's being played.
import json
import storage
import widgets/dialog
import widgets/toasts
import ./rules/beats { Held }
import ./rules/coach_after_grade
import ./rules/coach_before_grade
import ./rules/notes { Note, Source }
import ./rules/piano { Side, neglected }
import ./rules/session { Session, Stroke }
import ./rules/sitting { Sitting }

pub fn new_session() -> Session { Session(neglected(Random.below(1_000_000))) }

// Earlier versions of the page saved in `:local`, which doesn't outlast a crash as `:unsent` does.
fn earlier_sitting() -> Sitting? { json.try_decode<Sitting>(try Storage.get(:local, "sitting")) }

var first_sitting = earlier_sitting() else Sitting { session: new_session() }

live saved =
  storage.slot("sitting", @first_sitting, area: :unsent, on.outside_change: @sprang = none)

pub live is_unreadable = @saved.is_unreadable
pub live sitting = @saved.value
pub live session = @sitting.session
pub live note = @sitting.note
pub live side = @sitting.side
pub live is_by_ear = @sitting.is_by_ear
pub live wire = @session.piano.wire(@note, @side)
pub live reference = @sitting.reference()
pub live grade = @session.grade_of(@note)
pub live is_locked = @session.is_locked(@note, @side)

// How far the last hard blow moved the string under the lever, until the lever is used again.
pub var sprang: Int? = none
pub var blows = 0

// Until she has chosen, the sound comes on with the first key that she plays.
var sound_choice: Bool? = none
pub live is_sound_on = @sound_choice == true

// Unless she picks keys of her own, what's played follows the lever from note to note.
type Playing = job | own(Held)

// The page opens with a pair already ringing, so that there are beats to see.
var playing = Playing.job

pub table Screen | label: Str {
  bench          | "Bench"
  debrief        | "Debrief"
}

pub var screen = Screen.bench

pub live held: Held = match @playing {
  _ if @screen == :debrief => :nothing
  :job => @sitting.keys_to_play()
  :own(keys) => keys
}

pub live sounding = @held.sounding(@session.piano)
pub live voices = beats.voices(@session.piano, @held)
pub live tones = beats.meeting_tones(@session.piano, @held)
pub live rates = beats.rates(@session.piano, @held)
pub live aim = beats.aim(@session.piano, @held)

// The keys are struck afresh whenever this changes, but not when a pin is turned.
pub live strike = (@voices.map(voice => voice.label()), @blows, @is_sound_on)

pub live is_playing_job = @held.is_same_as(@sitting.keys_to_play())
pub live advice_before_grade = coach_before_grade.advise(@sitting, @held)
pub live advice_after_grade = coach_after_grade.advise(@sitting, @held)

pub live can_grade = @reference is some(source) and @session.refusal(@note, source) is none
pub live can_test_unison = @session.can_test_unison(@note)

live middle_pin = @session.piano.wire(@note, :middle).pin
live is_untouched = @middle_pin.pitch == @middle_pin.found_at

pub fn show(next: Screen) { @screen = next }

pub fn move_lever(to_note: Note, to_side: Side) {
  @saved.change(it => it.move_lever(to_note, to_side))
  @sprang = none
  if @held != :nothing { @playing = :job }
}

pub fn go_to_pin(to_note: Note, to_side: Side) {
  show(:bench)
  move_lever(to_note, to_side)

  // On a phone, the unison's panel is a long way from the buttons that lead to it. Coming to it
  // from the top leaves the lever in view above it.
  if to_side != :middle { scroll_down_to("unison") }
}

fn scroll_down_to(id: Str) {
  Window.scroll("html", 0, 0)
  Window.scroll_into_view(id)
}

pub fn go_to_next_note() {
  match @session.next_pin() {
    some((to_note, to_side)) => go_to_pin(to_note, to_side)
    none => show(:debrief)
  }
}

pub fn choose_reference(source: Source) {
  at_note = @note
  @saved.change(it => it.chosen_references[at_note] = source)
  if @held != :nothing { @playing = :job }
}

pub fn set_by_ear(is_on: Bool) { @saved.change(it => it.is_by_ear = is_on) }

pub fn toggle_sound() { @sound_choice = not @is_sound_on }

fn play(what: Playing) {
  @playing = what
  if @sound_choice is none and @held != :nothing { @sound_choice = true }
}

pub fn toggle_playing() {
  play(if @is_playing_job { :own(:nothing) } else { :job })
}

pub fn toggle_key(source: Source) { play(:own(@held.toggled(source))) }

pub fn listen_to(lower: Note, upper: Note) {
  // Every pin, mute, grade and result is in the saved sitting, so listening can't change one.
  claim never uses Storage.set

  show(:bench)
  play(:own(:pair(:note(lower), :note(upper))))

  // The bench would otherwise open as far down as she had scrolled the debrief.
  scroll_down_to("beats")
}

pub fn set_mute(of_note: Note, of_side: Side, is_muted: Bool) {
  @saved.change(it => it.session.set_mute(of_note, of_side, is_muted))
}

pub fn open_strings() {
  at_note = @note
  @saved.change(it => it.session.open_strings(at_note))
}

pub fn toggle_strip() {
  is_in = not @session.piano.has_strip()
  @saved.change(it => it.session.set_strip(is_in))
}

pub fn work_pin(stroke: Stroke) {
  (at_note, at_side) = (@note, @side)
  @saved.change(it => it.work_pin(at_note, at_side, stroke))
  @sprang = none
}

pub fn strike_hard() {
  (at_note, before) = (@note, @wire.pin.pitch)
  @saved.change(it => it.session.strike_hard(at_note))
  show_blow(before)
}

pub fn test_unison() {
  if not @can_test_unison { return }
  (at_note, before) = (@note, @wire.pin.pitch)
  @saved.change(it => it.session.test_unison(at_note))

  // The change is made to the newest saved work, in which another tab may have muted a string.
  if @session.can_test_unison(at_note) { show_blow(before) }
}

// A blow is felt through the lever, and heard on its note, whatever else was being played.
fn show_blow(pitch_before: Int) {
  @sprang = @wire.pin.pitch - pitch_before
  if not @held.has(:note(@note)) { play(:job) }
  @blows += 1
}

// For what can't be undone. She decided on it while looking at `seen`, so it's dropped if another
// tab has changed the sitting since.
fn replace_sitting(seen: Sitting, next: Sitting) -> Bool {
  is_done = @saved.change(it => {
    if it != seen { return false }
    it = next
    true
  })

  if not is_done {
    toasts.show("The piano changed meanwhile, so nothing was done.", kind: :warning)
  }

  is_done
}

fn give_grade(seen: Sitting) {
  source = seen.reference() else return
  var next = copy seen
  _ = next.session.grade(seen.note, source) catch _ { return }
  before = seen.session.piano.wire(seen.note, seen.side).pin.pitch
  if replace_sitting(seen, next) { show_blow(before) }
}

pub action ask_to_grade() {
  skip if running

  // The button is disabled where a grade would be refused, but the shortcut isn't.
  if not @can_grade { return }
  seen = copy @sitting
  (question, detail) = if @is_untouched {
    (
      "Grade {seen.note.label} already?",
      "Its middle string is just as you found it, and a note is graded only once.",
    )
  } else {
    ("Grade {seen.note.label}?", "It gets a test blow, and a note is graded only once.")
  }

  if await dialog.confirm(question, detail, accept: "Grade it") { give_grade(seen) }
}

pub action ask_for_new_piano() {
  skip if running

  seen = copy @sitting
  detail = "Your work on this one, and its debrief, will be gone."
  if not await dialog.confirm(
    "Start on a new piano?",
    detail,
    accept: "Start again",
    is_destructive: true,
  ) {
    return
  }

  if not replace_sitting(seen, Sitting { session: new_session(), is_by_ear: seen.is_by_ear }) {
    return
  }

  @sprang = none
  @playing = :job
  show(:bench)
}
