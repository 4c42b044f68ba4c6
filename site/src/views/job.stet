// The note in hand: what it's tuned from, what to do next, and at last its grade.
import icons { Icon }
import ../bench
import ../playing
import ../questions
import ../rules/grades { Grade }
import ../rules/notes { Note, Source, interval_between }
import ../saving
import ../screens
import ../wording { sharp_or_flat, signed_cents }
import ./coach_before_grade { CoachBeforeGrade }

pub view Job() {
  <section class="panel job" aria-label="The note in hand" tabindex="-1">
    <hgroup>
      <p class="progress">"{bench.session.grades.size} of {Note.all.size} notes graded"</p>
      <h2>{title()}</h2>
    </hgroup>
    if bench.grade is some(grade) { <Result grade={grade}/> } else { <Work/> }
  </section>
}

fn title() -> Text {
  name = bench.note.label
  if bench.grade is none and bench.side != :middle { return "Tune the unison of {name}" }
  reference = bench.reference else return "Tune {name}"
  if bench.grade is none {
    "Tune {name} from {reference.label()}"
  } else {
    "{name}, from {reference.label()}"
  }
}

view Work() {
  live offered = bench.session.references_for(bench.note)

  if @offered.size > 1 and bench.side == :middle {
    <div class="references" role="group" aria-label="Reference note">
      "From"
      for source in @offered key source.height() { <Reference source={source}/> }
    </div>
  }
  if bench.session.grades.is_empty()
      and bench.advice_before_grade is some(:mute_outer_strings | :mute_other_string(_, _)) {
    <p class="remark">
      "Strings that nearly agree pulse, or beat. Time those beats to tune this octave."
    </p>
  }
  <CoachBeforeGrade/>
  <footer>
    <PlayButton/>
    <button
      class.primary={bench.advice_before_grade == :ready_to_grade}
      disabled={not bench.can_grade}
      aria-describedby="obstacles"
      on.click={questions.ask_to_grade()}
    >
      "Test blow and grade"
    </button>
    if not bench.can_grade { <p id="obstacles" class="obstacles">{obstacles_text()}</p> }
  </footer>
}

fn obstacles_text() -> Text {
  reasons: List<Text> = saving.sitting.obstacles().map(obstacle => match obstacle {
    :no_reference => "It has no reference."
    :muted(note) => "{note.label}'s middle string is muted."
  })

  "{bench.note.label} can't be graded yet. {reasons.join(" ")}"
}

view PlayButton() {
  <button on.click={playing.toggle_job()}>
    if playing.is_on_job {
      <Icon name={icons.square}/>"Stop"
    } else {
      <Icon name={icons.play}/>"Play"
    }
  </button>
}

view Reference(source: Source) {
  interval = interval_between(source, :note(bench.note)) else return

  <button
    class="small"
    aria-label="Tune from {source.label()}"
    aria-pressed={bench.reference == source}
    data-tip={interval.label}
    on.click={bench.choose_reference(source)}
  >
    {source.label()}
  </button>
}

view Result(grade: Grade) {
  <div class="result" role="status">
    <p class="verdict verdict-{grade.verdict().name}">{grade.verdict().label}</p>
    <dl>
      <div class="inherited">
        <dt>"Inherited from {grade.reference.label()}"</dt><dd>{signed_cents(grade.inherited)}</dd>
      </div>
      <div class="fresh"><dt>"New here"</dt><dd>{signed_cents(grade.introduced())}</dd></div>
      <div class="total"><dt>"From true pitch"</dt><dd>{signed_cents(grade.error)}</dd></div>
    </dl>
    <p class="remark">{remark(grade)}</p>
  </div>
  <footer>
    <PlayButton/>
    <button class="primary" on.click={screens.go_to_next_note()}>
      match bench.session.next_pin() {
        some((next, :middle)) => "Next: {next.label}"
        some((next, _)) => "Next: {next.label}'s unison"
        none => "See the debrief"
      }
    </button>
  </footer>
}

fn remark(grade: Grade) -> Text {
  if grade.sprang == 0 {
    "The middle pin held under the test blow."
  } else {
    "The middle pin wasn't settled, and the test blow knocked it {sharp_or_flat(grade.sprang)}."
  }
}
