// The beats between the overtones that meet, and their rates.
import ./held { Held }
import ./overtones { overtone }
import ./piano { Piano }
import ./ringing { Voice, is_ringing, rank, sounding_keys, voices }

// A voice's overtone at the place where the held notes nearly agree.
pub data Tone { voice: Voice, partial: Int }

pub fn Tone.hertz(self) -> F64 { @voice.hertz(@partial) }

spec fn is_meeting(piano: Piano, held: Held, tone: Tone) -> Bool {
  is_ringing(piano, held, tone.voice)
    and sounding_keys(piano, held).meeting_partial(tone.voice.source()) == tone.partial
}

spec fn is_in_order(tones: [Tone]) -> Bool {
  every later in 0..tones.size {
    every earlier in 0..later { rank(tones[earlier].voice) < rank(tones[later].voice) }
  }
}

// The overtones that beat with each other, with the lower note's first.
pub fn meeting_tones(piano: Piano, held: Held) -> List<Tone> {
  claim every tone: Tone { result.has(tone) == is_meeting(piano, held, tone) }
  claim is_in_order(result)

  sounding = sounding_keys(piano, held)
  voices(piano, held).filter_map(voice => {
    Tone { voice, partial: try sounding.meeting_partial(voice.source()) }
  })
}

// The pulsing between two overtones, where `lower` belongs to the lower note.
pub data Beat { lower: Tone, upper: Tone }

// Beats a second. It's positive if the interval is wider than pure, and negative if it's narrower.
pub fn Beat.rate(self) -> F64 { @upper.hertz() - @lower.hertz() }

spec fn has_no_repeats(all: [Beat]) -> Bool {
  every later in 0..all.size {
    every earlier in 0..later { all[earlier] != all[later] }
  }
}

// There's a beat between every two overtones that meet, even two from the same key.
pub fn beats(piano: Piano, held: Held) -> List<Beat> {
  claim every beat: Beat {
    result.has(beat)
      == (is_meeting(piano, held, beat.lower)
        and is_meeting(piano, held, beat.upper)
        and rank(beat.lower.voice) < rank(beat.upper.voice))
  }

  claim has_no_repeats(result)

  pairs_among(meeting_tones(piano, held))
}

spec fn is_paired(tones: [Tone], beat: Beat) -> Bool {
  tones.has(beat.lower) and rank(beat.lower.voice) < rank(beat.upper.voice)
}

fn pairs_among(tones: [Tone]) -> List<Beat> {
  proved require is_in_order(tones)
  claim every beat: Beat {
    result.has(beat) == (tones.has(beat.upper) and is_paired(tones, beat))
  }

  claim has_no_repeats(result)

  var found = List<Beat>()
  for later, upper in tones {
    invariant has_no_repeats(found)

    for earlier, lower in tones[..later] {
      invariant every beat: Beat {
        found.has(beat)
          == ((tones[..later].has(beat.upper) and is_paired(tones, beat))
            or (beat.upper == upper and tones[..earlier].has(beat.lower)))
      }

      found.push(Beat { lower, upper })
    }
  }

  found
}

// A tone's frequency, going by the piano and not by the pitch that the tone has noted.
spec fn hertz_now(piano: Piano, tone: Tone) -> F64 {
  match tone.voice {
    :fork => 440.0
    :string(note, side, _) => overtone(note, piano.wire(note, side).pin.pitch, tone.partial)
  }
}

// The rates that are shown, one for each beat.
pub fn rates(piano: Piano, held: Held) -> List<F64> {
  spec all = beats(piano, held)

  claim result.size == all.size
  claim every at, beat in all {
    identical(result[at], hertz_now(piano, beat.upper) - hertz_now(piano, beat.lower))
  }

  beats(piano, held).map(beat => beat.rate())
}
