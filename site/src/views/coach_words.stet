// What the coach says in the same words before a grade and after it.
import ../rules/notes { Note }
import ../rules/piano { Side }

pub const raise = "Raise the pitch with the lever."
pub const lower = "Lower the pitch with the lever."
pub const until_still = "The beats will slow down. Go on until they stand still."
pub const settle = "Now settle the pin."
pub const listen_again = "Settling lets the pitch slip a little, so listen again afterward."
pub const unmute_button = "Take out that mute"

// These two give a headline, and the detail that goes under it.
pub fn unmute(note: Note, side: Side) -> (Text, Text) {
  (
    "The {side.name} string of {note.label} is muted.",
    "A muted string makes no sound, so it has no beat.",
  )
}

pub fn mute(note: Note, side: Side) -> (Text, Text) {
  ("Mute the {side.name} string of {note.label}.", "Tune one string at a time to the middle one.")
}
