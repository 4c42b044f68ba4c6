// A bar for each note, in the order of work. What it inherited runs from true pitch to where its
// reference stood, and what's new runs on from there to where it ended.
import ../bench
import ../rules/grades { Grade }
import ../rules/notes { Note }
import ../wording { signed_cents }

// The errors at the top and the bottom of the chart, which are whole cents.
data Scale { top: Int, bottom: Int }

fn scale_for(all: [Grade]) -> Scale {
  errors = all.map(grade => grade.error)
  sharp = max(errors.max() else 0, 1).ceil_div(10)
  flat = max(-(errors.min() else 0), 1).ceil_div(10)

  // Each side gets at least an eighth as much room as the other, to keep its label clear of "true".
  Scale { top: 10 * max(sharp, flat.ceil_div(8)), bottom: -10 * max(flat, sharp.ceil_div(8)) }
}

// How far down the chart an error is, as a percentage.
fn Scale.depth(self, error: Int) -> F64 {
  (100.0 * F64(@top - error) / F64(@top - @bottom)).round_to(1)
}

pub view Cascade(followed: Note, on.pick: Note) {
  live scale = scale_for(bench.session.grades)

  <section class="panel">
    <h2>"How the errors built up"</h2>
    <div class="cascade">
      for level in [@scale.top, 0, @scale.bottom] {
        <div class="level" class.is-true={level == 0} style.top="{@scale.depth(level)}%">
          <span>
            if level == 0 { "true" } else { {signed_cents(level)} }
          </span>
        </div>
      }
      for grade in bench.session.grades key grade.note {
        <button
          class="plain column"
          aria-label="{grade.note.label}: {signed_cents(grade.inherited)} inherited, {signed_cents(grade.introduced())} new"
          aria-pressed={grade.note == followed}
          on.click={on.pick(grade.note)}
        >
          <Bar class="bar inherited" from={@scale.depth(0)} to={@scale.depth(grade.inherited)}/>
          <Bar
            class="bar fresh"
            from={@scale.depth(grade.inherited)}
            to={@scale.depth(grade.error)}
          />
          <span class="ending" style.top="{@scale.depth(grade.error)}%"></span>
          <span class="name">{grade.note.label}</span>
        </button>
      }
    </div>
    <ul class="color-key">
      <li class="inherited">"Inherited from its reference"</li>
      <li class="fresh">"New here"</li>
      <li class="ended">"Where it ended"</li>
    </ul>
  </section>
}

view Bar(from: F64, to: F64, ...span) {
  <span style.top="{min(from, to)}%" style.height="{(to - from).abs().round_to(1)}%" ...></span>
}
