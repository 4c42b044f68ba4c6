// Why there's a beat: each held note's overtones in a row, with the two that nearly agree marked.
import ../bench
import ../playing
import ../rules/notes { Source }
import ../rules/ringing { Voice }

// The rows run from a little under F3 to a little over F4's sixth partial, evenly by pitch.
const lowest_hertz = 160.0
const octaves_shown = 3.85

pub view Ladder() {
  // A key's strings are too close to draw apart, so its first open one stands for them all.
  live rows = playing.voices.filter(
    voice => playing.voices.first_where(it => it.source() == voice.source()) == voice
  )

  <div class="ladder">
    for voice in @rows key voice.source().height() { <Row voice={voice}/> }
  </div>
}

view Row(voice: Voice) {
  live meeting = playing.sounding.meeting_partial(voice.source())

  <div class="rung">
    <span class="source">
      if voice == :fork { "Fork" } else { {voice.source().label()} }
    </span>
    <div class="partials" aria-hidden="true">
      for partial in 1..=voice.partial_count() {
        <span class.meets={partial == @meeting} style.left="{position(voice.hertz(partial))}%">
          "{partial}"
        </span>
      }
    </div>
    <span class="hertz">
      if not bench.is_by_ear { {hertz_text(voice.source())} }
    </span>
  </div>
}

fn position(hertz: F64) -> F64 {
  (100.0 * (hertz / lowest_hertz).log2() / octaves_shown).round_to(1)
}

fn hertz_text(source: Source) -> Text {
  own = playing.tones.filter(tone => tone.voice.source() == source).map(tone => tone.hertz())
  (some(low), some(high)) = (own.min(), own.max()) else return ""
  if own.size == 1 { "{low.to_fixed(2)} Hz" } else { "{low.to_fixed(1)}–{high.to_fixed(1)} Hz" }
}
