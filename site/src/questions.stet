// The two things that can't be undone, a grade and a new piano, and the questions that come first.
import widgets/dialog
import ./bench
import ./playing
import ./rules/sitting { Sitting }
import ./saving
import ./screens

pub action ask_to_grade() {
  skip if running

  // The button is disabled where a grade would be refused, but the shortcut isn't.
  if not bench.can_grade { return }
  seen = copy saving.sitting
  pin = seen.session.piano.wire(seen.note, :middle).pin
  (question, detail) = if pin.pitch == pin.found_at {
    (
      "Grade {seen.note.label} already?",
      "Its middle string is just as you found it, and a note is graded only once.",
    )
  } else {
    ("Grade {seen.note.label}?", "It gets a test blow, and a note is graded only once.")
  }

  if await dialog.confirm(question, detail, accept: "Grade it") { give_grade(seen) }
}

fn give_grade(seen: Sitting) {
  source = seen.reference() else return
  var next = copy seen
  _ = next.session.grade(seen.note, source) catch _ { return }
  before = seen.session.piano.wire(seen.note, seen.side).pin.pitch
  if saving.replace_sitting(seen, next) { bench.show_blow(before) }
}

pub action ask_for_new_piano() {
  skip if running

  seen = copy saving.sitting
  detail = "Your work on this one, and its debrief, will be gone."
  is_agreed = await dialog.confirm(
    "Start on a new piano?",
    detail,
    accept: "Start again",
    is_destructive: true,
  )
  if not is_agreed { return }
  fresh = Sitting { session: saving.new_session(), is_by_ear: seen.is_by_ear }
  if not saving.replace_sitting(seen, fresh) { return }
  bench.forget_blow()
  playing.start_afresh()
  screens.show(:bench)
}
