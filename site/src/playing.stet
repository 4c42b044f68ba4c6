// What's being played, and what can be heard of it.
import ./rules/aims
import ./rules/beats
import ./rules/held { Held }
import ./rules/notes { Note, Source }
import ./rules/piano { Side }
import ./rules/ringing
import ./saving
import ./screens
import ./sound

// Unless she picks keys of her own, what's played follows the lever from note to note.
type Choice = job | own(Held)

// The page opens with a pair already ringing, so that there are beats to see.
var choice = Choice.job

pub var blows = 0

live piano = saving.sitting.session.piano

pub live held: Held = match @choice {
  _ if screens.screen == :debrief => :nothing
  :job => saving.sitting.keys_to_play()
  :own(keys) => keys
}

pub live is_on_job = @held.is_same_as(saving.sitting.keys_to_play())

pub live sounding = ringing.sounding_keys(@piano, @held)
pub live voices = ringing.voices(@piano, @held)
pub live tones = beats.meeting_tones(@piano, @held)
pub live rates = beats.rates(@piano, @held)
pub live aim = aims.heeding_mutes(@piano, @held)

pub live ringing_strings: List<(Note, Side)> = @voices.filter_map(voice => match voice {
  :fork => none
  :string(note, side, _) => (note, side)
})

// The sound and the trace both start again, in step, whenever one of these changes. No pitch is
// among them, so turning a pin bends a note without striking it afresh.
pub data Onset { strings: List<(Note, Side)>, has_fork: Bool, blows: Int, is_sound_on: Bool }

pub live onset = Onset {
  strings: @ringing_strings,
  has_fork: @held.has(:fork),
  blows: @blows,
  is_sound_on: sound.is_on,
}

// This is for keys that she plays herself, which may turn the sound on.
fn play(choice: Choice) {
  @choice = choice
  if @held != :nothing { sound.turn_on_unless_chosen() }
}

pub fn hold(keys: Held) { play(:own(keys)) }

pub fn toggle_key(source: Source) { hold(@held.toggled(source)) }

pub fn toggle_job() {
  play(if @is_on_job { :own(:nothing) } else { :job })
}

// The job's keys take the place of her own, but silence stays silent.
pub fn follow_job() {
  if @held != :nothing { @choice = :job }
}

pub fn start_afresh() { @choice = :job }

// A blow is heard on its note, whatever else was being played.
pub fn sound_blow(note: Note) {
  if not @held.has(:note(note)) { play(:job) }
  @blows += 1
}
