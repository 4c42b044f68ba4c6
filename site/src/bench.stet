// The page's state: the session, where the lever is, and what's being played.
import ./rules/beats { Held }
import ./rules/notes { Note, Source }
import ./rules/piano { Side, neglected }
import ./rules/session { Session }

pub var session = Session(neglected(Random.below(1_000_000)))

// The lever is on one string of one note.
pub var note = Note.a3
pub var side = Side.middle

// The page opens with the first pair already ringing, so that there are beats to see.
pub var held: Held = :pair(:fork, :note(:a3))

pub live voices = beats.voices(@session.piano, @held)

pub fn move_lever(to_note: Note, to_side: Side) {
  @note = to_note
  @side = to_side
}

pub fn toggle_key(source: Source) { @held = @held.toggled(source) }

pub fn set_mute(of_note: Note, of_side: Side, is_muted: Bool) {
  @session.set_mute(of_note, of_side, is_muted)
}

pub fn toggle_strip() { @session.set_strip(not @session.piano.has_strip()) }
