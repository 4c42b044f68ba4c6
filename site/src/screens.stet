// Which screen is showing, and the ways to come to a place on the bench.
import ./bench
import ./playing
import ./rules/notes { Note }
import ./rules/piano { Side }

pub table Screen | label: Str {
  bench          | "Bench"
  debrief        | "Debrief"
}

pub var screen = Screen.bench

pub fn show(next: Screen) { @screen = next }

pub fn go_to_next_note() {
  match bench.session.next_pin() {
    some((note, side)) => go_to_pin(note, side)
    none => show(:debrief)
  }
}

pub fn go_to_pin(note: Note, side: Side) {
  show(:bench)
  bench.move_lever(note, side)

  // On a phone, the unison's panel is a long way from the buttons that lead to it. Coming to it
  // from the top leaves the lever in view above it.
  if side != :middle { scroll_down_to("unison") }
}

pub fn listen_to(lower: Note, upper: Note) {
  // Every pin, mute, grade and result is in the saved sitting, so listening can't change one.
  claim never uses Storage.set

  show(:bench)
  playing.hold(:pair(:note(lower), :note(upper)))

  // The bench would otherwise open as far down as she had scrolled the debrief.
  scroll_down_to("beats")
}

fn scroll_down_to(id: Str) {
  Window.scroll("html", 0, 0)
  Window.scroll_into_view(id)
}
