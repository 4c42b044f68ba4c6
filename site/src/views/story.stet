// One note's error, told link by link from the fork.
import ../bench
import ../rules/chain
import ../rules/grades { Grade }
import ../wording { note_list, sharp_or_flat, signed_cents }

pub view Story(grade: Grade) {
  <section class="panel story" aria-live="polite">
    <h2>"{grade.note.label} ended {sharp_or_flat(grade.error)}"</h2>
    <ol class="links" aria-label="What each reference added">
      <li>"Fork " <small>"true"</small></li>
      for link in chain.lineage(bench.session, grade.note) key link.note {
        <li class.own={link.note == grade.note}>
          <span class="then" aria-hidden="true"></span>
          {link.note.label} " " <small>{signed_cents(link.introduced())}</small>
        </li>
      }
    </ol>
    <p>"{inheritance(grade)} {own_part(grade)}"</p>
  </section>
}

fn inheritance(grade: Grade) -> Text {
  from = grade.reference.label()
  if grade.inherited == 0 { return "It inherited no error from {from}." }
  "It inherited {signed_cents(grade.inherited)} from {from}."
}

fn own_part(grade: Grade) -> Text {
  if grade.introduced() == 0 { return "Nothing new began here." }
  blow = if grade.sprang == 0 {
    ""
  } else {
    " The middle pin wasn't settled, and the test blow moved it by {signed_cents(grade.sprang)}."
  }

  "A new error of {signed_cents(grade.introduced())} began here, and {fate(grade)}.{blow}"
}

fn fate(grade: Grade) -> Text {
  heirs = chain.heirs(bench.session, grade.note)
  if heirs.is_empty() { return "went no further" }
  passed_on = "was passed on to {note_list(heirs)}"
  canceled = chain.canceled_at(bench.session, grade.note)
  if canceled.is_empty() { return passed_on }
  place = if heirs.size == 1 { "there" } else { "at {note_list(canceled)}" }
  "{passed_on}, and canceled {place}"
}
