// The debrief: where each error began, and which notes inherited it.
import ../bench
import ../rules/chain
import ../rules/grades { Grade }
import ../rules/notes { Note }
import ../screens
import ../wording { cents, sharp_or_flat }
import ./cascade { Cascade }
import ./circle { Circle }
import ./ledger { Ledger }
import ./seams { Seams }
import ./story { Story }
import ./thirds { Thirds }
import ./unisons { Unisons }

pub view Debrief() {
  var picked: Note? = none

  live followed = grade_to_follow(@picked)

  if @followed is some(grade) {
    <div class="debrief">
      <Summary/>
      <div class="pictures">
        <Circle followed={grade.note} on.pick={@picked = value}/>
        <div id="build-up" class="build-up">
          <Cascade followed={grade.note} on.pick={@picked = value}/>
          <Story grade={grade}/>
        </div>
      </div>
      <Seams/>
      <Thirds/>
      <Unisons/>
      <Ledger
        on.pick={
          @picked = value
          Window.scroll_into_view("build-up")
        }
      />
    </div>
  } else {
    <section class="panel waiting">
      <h2>"Nothing to trace yet"</h2>
      <p>
        "Once you've graded a note or two, this shows where each error began, and which later notes inherited it."
      </p>
      <button class="primary" on.click={screens.show(:bench)}>"Back to the bench"</button>
    </section>
  }
}

// Until she picks a note, the debrief follows the worst slip.
fn grade_to_follow(picked: Note?) -> Grade? {
  if picked is some(note) and bench.session.grade_of(note) is some(grade) { return grade }
  chain.worst_slip(bench.session) else try bench.session.grades.last()
}

view Summary() {
  live grades = bench.session.grades
  live tested = bench.session.unisons.values()

  <section class="panel summary">
    <hgroup>
      <p>
        if bench.session.next_pin() is none {
          "The octave is set"
        } else if @grades.size == Note.all.size {
          "The middle strings are set"
        } else {
          "So far, with {@grades.size} of {Note.all.size} notes graded"
        }
      </p>
      <h2>{headline()}</h2>
    </hgroup>
    <dl>
      <div>
        <dt>"Clean notes"</dt>
        <dd>"{@grades.count(it => it.verdict() == :clean)} of {@grades.size}"</dd>
      </div>
      <div>
        <dt>"Furthest from true"</dt>
        <dd>{cents(@grades.map(it => it.error.abs()).max() else 0)}</dd>
      </div>
      <div><dt>"Middle pin sprang back"</dt><dd>"{@grades.count(it => it.sprang != 0)}"</dd></div>
      <div>
        <dt>"Clean unisons"</dt>
        <dd>"{@tested.count(it => it.verdict() == :clean)} of {@grades.size}"</dd>
      </div>
    </dl>
  </section>
}

fn headline() -> Text {
  worst = chain.worst_slip(bench.session)
    else return "No error began anywhere. Every graded note is true."
  passed_on = match chain.heirs(bench.session, worst.note).size {
    0 => "No later note inherited it."
    count => "It was inherited by {count.with_noun("later note", "later notes")}."
  }

  "The largest error began at {worst.note.label}, which you set {sharp_or_flat(worst.introduced())} against {worst.reference.label()}. {passed_on}"
}
