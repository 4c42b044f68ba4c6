// Keeps the loudspeaker in step with the bench.
import ./bench
import ./rules/timbre { Sine }
import ./speaker { Speaker }

pub var is_in_view = true

live sines: List<Sine> = if bench.is_sound_on and @is_in_view {
  timbre.sines(bench.voices, bench.sounding)
} else {
  []
}

var blows_heard = 0

// The oscillators start in step whenever the trace does, so the ear and the eye agree.
task play {
  restart on bench.strike, @sines.is_empty()

  Speaker.strike(@sines, bench.blows != @blows_heard)
  @blows_heard = bench.blows
  loop {
    playing = copy @sines
    await until @sines != playing
    Speaker.retune(@sines)
  }
}

// A held note never ends by itself, so it mustn't drone on in a tab that she has left.
task follow_visibility {
  loop {
    @is_in_view = Window.is_visible()
    await Window.wait_for(["visibilitychange"])
  }
}
