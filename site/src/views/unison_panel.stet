// The unison of the note in hand, once that's graded: the coach, the test and any result.
import ../bench
import ../rules/piano { Side }
import ../rules/unison { Outer, Unison }
import ../wording { sharp_or_flat, signed_cents, unison_text, word_list }
import ./coach_after_grade { CoachAfterGrade }

pub view UnisonPanel() {
  if bench.grade is none { return }

  <section id="unison" class="panel unison" aria-label="The unison" tabindex="-1">
    <CoachAfterGrade/>
    <div class="trial">
      <button
        class.primary={bench.advice_after_grade == :test_it}
        disabled={not bench.can_test_unison}
        aria-describedby="unison-refusal"
        on.click={bench.test_unison()}
      >
        "Test the unison"
      </button>
      if not bench.can_test_unison {
        <p id="unison-refusal" class="refusal">{refusal_text()}</p>
      }
    </div>
    <div class="outcome" role="status">
      if bench.session.unisons.get(bench.note) is some(tested) {
        <h3>"{bench.note.label}'s unison is {unison_text(tested)}."</h3>
        <OuterString name="Left" outer={tested.left} tested={tested}/>
        <OuterString name="Right" outer={tested.right} tested={tested}/>
      } else {
        <h3>"{bench.note.label}'s unison is untested."</h3>
        <p>"The test gives a hard blow first. It can be repeated, and never changes the grade."</p>
      }
    </div>
  </section>
}

fn refusal_text() -> Text {
  muted = Side.all.filter(side => bench.session.piano.wire(bench.note, side).is_muted)
  are = if muted.size == 1 { "string is" } else { "strings are" }
  "{bench.note.label}'s {word_list(muted.map(side => side.name))} {are} muted."
}

view OuterString(name: Str, outer: Outer, tested: Unison) {
  <p>
    "{name}: "
    if outer.sprang == 0 { "held, " } else { "sprang back {sharp_or_flat(outer.sprang)}, " }
    <span class="inherited">"{signed_cents(tested.inherited)} inherited"</span>
    ", "
    <span class="fresh">"{signed_cents(tested.introduced(outer))} new"</span>
  </p>
}
