// The open piano, from above: pins at the back, then strings and their mutes, then the keys.
import ../bench
import ../playing
import ../rules/grades { Verdict }
import ../rules/notes { Note, Source }
import ../rules/piano { Side }

// Each note has one column. The last white key sticks out past its own by three quarters of one.
const columns = 13.75
const narrowest_column_pixels = 65

pub view Instrument() {
  // On a narrow screen the piano scrolls sideways, and this keeps the lever's note in sight.
  task follow_lever {
    restart on bench.note

    await next_draw()
    Window.scroll("case", max(Int(bench.note) - 2, 0) * narrowest_column_pixels, 0)
  }

  <section class="instrument" aria-label="The piano">
    <div class="tools">
      <button
        class="strip"
        aria-pressed={bench.session.piano.has_strip()}
        on.click={bench.toggle_strip()}
      >
        "Felt strip"
      </button>
      <Fork/>
    </div>
    <div id="case" class="case">
      <div class="action">
        <div class="plate">
          for note in Note.all { <Trichord note={note}/> }
        </div>
        <div class="keys">
          for note in Note.all { <Key note={note}/> }
        </div>
      </div>
    </div>
    <p class="legend">
      <span>"Press a pin to put the lever on it."</span>
      <span>"Press a string to mute it."</span>
      <span>"Hold any two keys to hear them beat."</span>
      if not bench.session.grades.is_empty() {
        <span>"A key shows its unison above its grade."</span>
      }
    </p>
  </section>
}

view Fork() {
  <button
    class="plain fork"
    aria-label="Sound the fork"
    aria-pressed={playing.held.has(:fork)}
    on.click={playing.toggle_key(:fork)}
  >
    <svg viewBox="0 0 40 120" aria-hidden="true">
      <path class="tines" d="M11 5 V62 a9 9 0 0 0 18 0 V5"/>
      <path d="M20 71 V108"/>
      <circle cx="20" cy="111" r="3"/>
    </svg>
    "A 440"
  </button>
}

view Trichord(note: Note) {
  <div class="trichord" class.is-chosen={bench.note == note}>
    for side in Side.all { <Wire note={note} side={side}/> }
  </div>
}

view Wire(note: Note, side: Side) {
  live is_muted = bench.session.piano.wire(note, side).is_muted
  live is_ringing = playing.ringing_strings.has((note, side))

  // The Tab key stops at each middle pin, and at the rest only for the notes in use.
  live is_in_use = bench.note == note or playing.held.has(:note(note))

  <div class="wire wire-{side.name}" class.is-ringing={@is_ringing}>
    <button
      class="plain pin"
      aria-label="{note.label} {side.name} pin"
      aria-pressed={bench.note == note and bench.side == side}
      tabindex={if @is_in_use or side == :middle { 0 } else { -1 }}
      on.click={bench.move_lever(note, side)}
    ></button>
    <button
      class="plain string"
      aria-label="Mute {note.label} {side.name} string"
      aria-pressed={@is_muted}
      tabindex={if @is_in_use { 0 } else { -1 }}
      on.click={bench.set_mute(note, side, not @is_muted)}
    ></button>
  </div>
}

view Key(note: Note) {
  live unison = bench.session.unisons.get(note)?.verdict()
  live state = @unison?.name else "untested"
  live description =
    bench.session.grade_of(note).map(grade => "Graded {grade.verdict().name}, unison {@state}")

  (left, width) = key_span(note)

  <button
    class="plain key"
    class.is-black={note.is_black}
    style.left="{100.0 * left / columns}%"
    style.width="{100.0 * width / columns}%"
    aria-label="Play {note.label}"
    aria-description={@description}
    aria-pressed={playing.held.has(:note(note))}
    on.click={playing.toggle_key(:note(note))}
  >
    <span class="name">{note.label}</span>
    if bench.session.grade_of(note) is some(grade) {
      <span class="mark verdict-{grade.verdict().name}">{grade.verdict().label}</span>
      <span class="unison-state">"{sign_for(@unison)} {@state}"</span>
    }
  </button>
}

table sign_for(unison: Verdict?) -> Str {
  none         => "?"
  some(:clean) => "="
  some(:close) => "≈"
  some(:off)   => "≠"
}

// Where a key starts and how wide it is, in columns. As on a real keyboard, the four white keys
// from F to B share seven columns, and the three from C to E share five.
fn key_span(note: Note) -> (F64, F64) {
  column = Int(note)
  if note.is_black { return (F64(column), 1.0) }
  match column {
    0..=6 => (F64(column / 2) * 1.75, 1.75)
    7..=11 => (7.0 + F64((column - 7) / 2) * 5.0 / 3.0, 5.0 / 3.0)
    else => (12.0, 1.75)
  }
}
