// Each graded note's outer strings, drawn against its middle one. Only a result is ever drawn, and
// never the piano itself, so that an untested unison gives nothing away.
import ../bench
import ../rules/notes { Note }
import ../rules/unison { Unison }
import ../screens
import ../wording { cents, signed_cents }

pub view Unisons() {
  live reach = reach_for(bench.session.unisons.values())

  <section class="panel unisons">
    <h2>"Unisons"</h2>
    <p>
      "Once it's tested, a note's left (L) and right (R) strings are drawn flat or sharp of its middle one."
    </p>
    <ul>
      for note in Note.all.filter(it => bench.session.is_graded(it)) {
        <li>
          if bench.session.unisons.get(note) is some(tested) {
            <div class="words">
              <b>{note.label}</b>" is {tested.verdict().name}"
              <small>"Spread {cents(tested.spread())}"</small>
            </div>
            <Drawing tested={tested} reach={@reach}/>
          } else {
            <div class="words"><b>{note.label}</b>" is untested"</div>
          }
          <button aria-label="Tune {note.label}'s unison" on.click={screens.go_to_pin(note, :left)}>
            "Tune"
          </button>
        </li>
      }
    </ul>
  </section>
}

// The drawings share one scale, which reaches a whole number of cents each way.
fn reach_for(all: [Unison]) -> Int {
  errors = all.map(it => max(it.introduced(it.left).abs(), it.introduced(it.right).abs()))
  10 * max(errors.max() else 0, 1).ceil_div(10)
}

view Drawing(tested: Unison, reach: Int) {
  (left, right) = (tested.introduced(tested.left), tested.introduced(tested.right))

  <div
    class="drawing"
    role="img"
    aria-label="From the middle string, the left is {signed_cents(left)} and the right {signed_cents(right)}"
  >
    <span style.left="{position(left, reach)}%">"L"</span>
    <span style.left="{position(right, reach)}%">"R"</span>
  </div>
}

fn position(error: Int, reach: Int) -> F64 { (50.0 + 50.0 * F64(error) / F64(reach)).round_to(1) }
