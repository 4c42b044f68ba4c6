// Switches the sound on and off, and keeps the loudspeaker in step with what's being played.
import ./playing
import ./rules/timbre { Sine }
import ./speaker { Speaker }

// Until she has chosen, the sound comes on with the first key that she plays.
var choice: Bool? = none
pub live is_on = @choice == true

pub fn toggle() { @choice = not @is_on }

pub fn turn_on_unless_chosen() {
  if @choice is none { @choice = true }
}

pub var is_in_view = true

live sines: List<Sine> = if @is_on and @is_in_view {
  timbre.sines(playing.voices, playing.sounding)
} else {
  []
}

var blows_heard = 0

// The oscillators start in step whenever the trace does, so the ear and the eye agree.
task play {
  restart on playing.onset, @sines.is_empty()

  Speaker.strike(@sines, playing.blows != @blows_heard)
  @blows_heard = playing.blows
  loop {
    sent = copy @sines
    await until @sines != sent
    Speaker.retune(@sines)
  }
}

// A held note never ends by itself, so it mustn't drone on in a tab that she has left.
task follow_visibility {
  loop {
    @is_in_view = Window.is_visible()
    await Window.wait_for(["visibilitychange"])
  }
}
