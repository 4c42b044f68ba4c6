// Where "Next" leads.
part of session

pub fn Session.next_note(self) -> Note? {
  // Whatever order she has worked in, she's never left with a note that nothing can guide.
  claim match result {
    none => every note: Note { @is_graded(note) }
    some(next) => not @is_graded(next) and @can_guide(next.usual_reference(), next)
  }

  usual_order.first_where(note => not @is_graded(note))
}

// Where "Next" puts the lever: on every middle pin first, and then on the lowest untested unison.
pub fn Session.next_pin(self) -> (Note, Side)? {
  claim match @next_note() {
    some(note) => result == some((note, Side.middle))
    none => match result {
      none => every note: Note { @unisons.has(note) }
      some((note, side)) => side == :left and not @unisons.has(note) and every lower: Note {
        if Int(lower) < Int(note) { @unisons.has(lower) }
      }
    }
  }

  if @next_note() is some(note) { return (note, :middle) }
  (try Note.all.first_where(note => not @unisons.has(note)), :left)
}
