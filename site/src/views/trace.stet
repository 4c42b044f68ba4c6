// The pulsing itself. The swells that are about to be heard flow leftward into a lamp, and beneath
// them flow the swells to aim for.
import browser
import ../playing
import ../rules/pulse { Pulse }
import ../sound

const width = 600
const lamp_x = 60
const reduced_motion = "(prefers-reduced-motion: reduce)"

pub view Trace() {
  var heard = Pulse()
  var wanted = Pulse()
  var wants_stillness = Window.matches_media(reduced_motion)

  live frequencies = playing.tones.map(tone => tone.hertz())

  // A pulse goes only by how far apart its tones are, so two that differ by the aim beat at that
  // rate.
  live aim_frequencies: List<F64> = if playing.aim is some(rate) { [0.0, rate] } else { [] }

  // Fast beats are spread out, so that they can be told apart.
  live seconds_shown = if playing.sounding.interval()?.is_fast() else false { 2 } else { 4 }

  task follow_reduced_motion {
    query = window.match_media(reduced_motion)
    loop { @wants_stillness = (await query.next_change()).matches }
  }

  task flow {
    run while not @frequencies.is_empty()
    restart on playing.onset, sound.is_in_view, @wants_stillness

    @heard = Pulse()
    @wanted = Pulse()
    if @wants_stillness { return }
    var last_frame = await Window.next_frame()
    loop {
      now = await Window.next_frame()
      @heard.advance(@frequencies, (now - last_frame) / 1000.0)
      @wanted.advance(@aim_frequencies, (now - last_frame) / 1000.0)
      last_frame = now
    }
  }

  <svg
    class="trace"
    viewBox="0 0 {width} 176"
    role="img"
    aria-label="The loudness over the next {@seconds_shown} seconds"
  >
    <defs>
      <linearGradient id="swell" x1="0" x2="1">
        <stop offset="0" stop-color="#ffe2a3"/>
        <stop offset="0.35" stop-color="#e9a63c"/>
        <stop offset="1" stop-color="#8a5318"/>
      </linearGradient>
    </defs>
    <Seconds count={@seconds_shown}/>
    <path class="heard" d={outline(@heard, @frequencies, @seconds_shown, 62.0, 52.0)}/>
    <path class="wanted" d={outline(@wanted, @aim_frequencies, @seconds_shown, 140.0, 14.0)}/>
    <circle class="socket" cx="30" cy="62" r="20"/>
    <circle class="lamp" cx="30" cy="62" r="17" opacity={@heard.glow(@frequencies).round_to(2)}/>
    if not @aim_frequencies.is_empty() { <text class="lane" x="30" y="144">"Aim"</text> }
  </svg>
}

view Seconds(count: Int) {
  for second in 0..count {
    x = lamp_x + second * (width - lamp_x) / count
    <line class="second" x1={x} x2={x} y1="0" y2="176"/>
    <text x={x + 5} y="171">
      if second == 0 { "now" } else { "{second} s" }
    </text>
  }
}

// A shape that's as thick as the sound is loud, drawn along its top and back along its bottom.
fn outline(pulse: Pulse, frequencies: [F64], seconds_shown: Int, middle: F64, reach: F64) -> Text {
  span = width - lamp_x
  heights = List.filled_by(span + 1, step => {
    reach * pulse.loudness(frequencies, F64(step * seconds_shown) / F64(span))
  })

  var path = "M"
  for step, height in heights { path.add(" {lamp_x + step},{(middle - height).to_fixed(1)}") }
  for step, height in reverse heights {
    path.add(" {lamp_x + step},{(middle + height).to_fixed(1)}")
  }

  path + " Z"
}
