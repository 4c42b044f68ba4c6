// The button that plays a pair from the debrief on the bench.
import icons { Icon }
import ../rules/notes { Note }
import ../screens
import ../wording { held_text }

pub view ListenButton(lower: Note, upper: Note) {
  // It may save no change to the piano, not even a mute that would help her to hear.
  claim never uses Storage.set

  <button
    aria-label="Listen to {held_text(:pair(:note(lower), :note(upper)))}"
    on.click={screens.listen_to(lower, upper)}
  >
    <Icon name={icons.ear}/>"Listen"
  </button>
}
