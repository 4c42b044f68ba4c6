// Tuning by Counting Beats: a piano to practice on.
import widgets/dialog
import widgets/tabs
import widgets/toasts
import widgets/tooltips
import ./bench
import ./commands
import ./questions
import ./rules/aims
import ./rules/notes { Note }
import ./rules/session { Session }
import ./rules/sitting { Sitting }
import ./rules/thirds { Third }
import ./saving
import ./screens
import ./sound
import ./speaker { Speaker, WebAudio }
import ./views/debrief { Debrief }
import ./views/instrument { Instrument }
import ./views/job { Job }
import ./views/lever { Lever }
import ./views/masthead { Masthead }
import ./views/scope { Scope }
import ./views/unison_panel { UnisonPanel }

with Speaker = WebAudio {}

// Starting a session over would wipe its grades, so only a first visit and "New piano" may do that.
claim never uses Session.new except [saving.new_session]
claim never uses saving.new_session except [saving.first_sitting, questions.ask_for_new_piano]

spec fn question_on(note: Note, ending: Str) -> Text { "Grade {note.label}{ending}" }

// A grade is final, so no handler may give one without a yes to a question that names its note.
claim before Session.grade(_, note, _) {
  dialog.confirm(question_on(note, "?")) returned true
    or dialog.confirm(question_on(note, " already?")) returned true
}

// What can't be undone is done only by the code that asks first.
claim never uses Session.grade except [questions.give_grade]
claim never uses questions.give_grade except [questions.ask_to_grade]
claim never uses saving.replace_sitting except [questions.give_grade, questions.ask_for_new_piano]

// Every other change is saved by the bench, so no view can edit the sitting for itself.
claim never uses saving.change except [
  bench.change_in_hand,
  bench.move_lever,
  bench.set_by_ear,
  bench.set_mute,
  bench.toggle_strip,
]

// Only the sitting turns a pin, since it has to know what each note was tuned from.
claim never uses Session.work_pin except [Sitting.work_pin]

// On the bench, the aim is for the keys that sound. Only the run of thirds ignores the mutes.
claim never uses aims.ignoring_mutes except [aims.heeding_mutes, Third.aim]

view Page() {
  <main class="dark workshop" on.keydown={commands.press(event)}>
    <Masthead/>
    if saving.is_unreadable {
      <p class="alert warning" role="alert">
        "Your saved work couldn't be read, so it has been set aside."
      </p>
    }
    <tabs.Panel id="screens">
      match screens.screen {
        :bench => <div class="bench"><Job/><Scope/><Lever/><UnisonPanel/><Instrument/></div>
        :debrief => <Debrief/>
      }
    </tabs.Panel>
    <dialog.ConfirmDialog/>
    <toasts.ToastList/>
    <tooltips.Tooltips/>
  </main>
}
