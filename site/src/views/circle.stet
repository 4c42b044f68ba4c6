// The octave as a circle of fourths, with an arrow from each reference to the notes tuned from it.
import math { tau }
import ../bench
import ../rules/chain
import ../rules/notes { Note, Source }
import ../wording { signed_cents }

// F4 isn't a step of the circle, so it sits beside the other F.
const clockwise: List<Note> = [
  :a3, :d4, :g3, :c4, :f3, :f4, :a_sharp3, :d_sharp4, :g_sharp3, :c_sharp4, :f_sharp3, :b3, :e4,
]

// The drawing is 100 units wide, so these are percentages too.
const radius = 40.0
const note_radius = 6.2

data Point { x: F64, y: F64 }

const center = Point { x: 50.0, y: 50.0 }

fn Point.toward(self, other: Point, distance: F64) -> Point {
  share = distance / (other.x - @x).hypot(other.y - @y)
  Point { x: @x + (other.x - @x) * share, y: @y + (other.y - @y) * share }
}

fn Point.text(self) -> Text { "{@x.to_fixed(1)} {@y.to_fixed(1)}" }

fn place(source: Source) -> Point {
  :note(note) = source else return center
  step = clockwise.find(note) else panic("every note is on the circle")
  angle = tau * F64(step) / F64(clockwise.size)
  Point { x: center.x + radius * angle.sin(), y: center.y - radius * angle.cos() }
}

// A curve that bows toward the center, so that it passes inside any notes between its ends.
fn curve(from: Source, to: Source) -> Text {
  (start, end) = (place(from), place(to))
  halfway = Point { x: (start.x + end.x) / 2.0, y: (start.y + end.y) / 2.0 }
  bend = if from == :fork { halfway } else { halfway.toward(center, 12.0) }
  "M {start.toward(bend, note_radius).text()} Q {bend.text()} {end.toward(bend, note_radius + 1.5).text()}"
}

// How a note is related to the one that's being followed.
type Kin = followed | ancestor | heir | other

fn kinship(note: Note, followed: Note) -> Kin {
  if note == followed { return :followed }
  if chain.lineage(bench.session, followed).any(link => link.note == note) { return :ancestor }
  if chain.heirs(bench.session, followed).has(note) { :heir } else { :other }
}

pub view Circle(followed: Note, on.pick: Note) {
  <section class="panel">
    <h2>"Your chain of references"</h2>
    <div class="circle">
      <svg viewBox="0 0 100 100" aria-hidden="true">
        <marker
          id="tip"
          viewBox="0 0 6 6"
          refX="4"
          refY="3"
          markerWidth="4"
          markerHeight="4"
          orient="auto"
        >
          <path d="M 0 0 L 6 3 L 0 6 Z"/>
        </marker>
        <circle class="track" cx={center.x} cy={center.y} r={radius}/>
        for grade in bench.session.grades key grade.note {
          <path
            class="arrow kin-{kinship(grade.note, followed).name}"
            d={curve(grade.reference, :note(grade.note))}
            marker-end="url(#tip)"
          />
        }
      </svg>
      <div class="stop fork">"Fork"</div>
      for note in clockwise {
        <Stop note={note} kin={kinship(note, followed)} on.pick={on.pick(note)}/>
      }
    </div>
    <ul class="color-key">
      <li class="kin-ancestor">"Led to {followed.label}"</li>
      <li class="kin-followed">{followed.label}</li>
      <li class="kin-heir">"Inherited from {followed.label}"</li>
    </ul>
  </section>
}

view Stop(note: Note, kin: Kin, on.pick) {
  live grade = bench.session.grade_of(note)

  at = place(:note(note))

  <button
    class="plain stop kin-{kin.name}"
    style.left="{at.x}%"
    style.top="{at.y}%"
    aria-pressed={kin == :followed}
    disabled={@grade is none}
    on.click={on.pick()}
  >
    <b>{note.label}</b>
    if @grade is some(grade) { " " <small>{signed_cents(grade.error)}</small> }
  </button>
}
