// Every grade, in a table.
import fields
import extra/data_table { column }
import ../bench
import ../rules/grades { Grade, Verdict }
import ../rules/notes { Note }
import ../wording { signed_cents }

data Entry {
  note: Note,
  reference: Text,
  inherited: Int,
  introduced: Int,
  error: Int,
  sprang: Int,
  verdict: Verdict,
}

Entry is fields.Fields

fn entry_for(grade: Grade) -> Entry {
  Entry {
    note: grade.note,
    reference: grade.reference.label(),
    inherited: grade.inherited,
    introduced: grade.introduced(),
    error: grade.error,
    sprang: grade.sprang,
    verdict: grade.verdict(),
  }
}

pub view Ledger(on.pick: Note) {
  live columns = [
    column("note", "Note"),
    column("reference", "Tuned from", sortable: false),
    column("inherited", "Inherited"),
    column("introduced", "New here"),
    column("error", "From true"),
    column("sprang", "Test blow (middle pin)"),
    column("verdict", "Grade", cell_class: "card-top"),
  ]
  live table =
    data_table.table(bench.session.grades.map(entry_for), entry => entry.note.name, @columns)

  <section class="panel ledger">
    <h2>"Every grade"</h2>
    <data_table.Table table={@table} label="Grades" class="in-pane pin-first">
      view cell(entry, field) {
        match field {
          "note" => <button class="link" on.click={on.pick(entry.note)}>{entry.note.label}</button>
          "reference" => "{entry.reference}"
          "inherited" => <span class="inherited">{signed_cents(entry.inherited)}</span>
          "introduced" => <span class="fresh">{signed_cents(entry.introduced)}</span>
          "error" => "{signed_cents(entry.error)}"
          "sprang" => if entry.sprang == 0 { "held" } else { {signed_cents(entry.sprang)} }
          else => <span class="grade verdict-{entry.verdict.name}">{entry.verdict.label}</span>
        }
      }
    </data_table.Table>
  </section>
}
