// The sine waves that make up the sound. No tremolo is added, so the beats that come out of the
// loudspeaker are real ones.
import ./held { Held }
import ./ringing { Voice }

pub data Sine { hertz: F64, level: F64 }

// A tuner learns to pick out the partials that meet. Here they're made louder, to give her a start.
const meeting_level = 1.0
const fundamental_level = 0.9

pub fn sines(voices: [Voice], held: Held) -> List<Sine> {
  var found = List<Sine>()
  for voice in voices {
    for partial in 1..=voice.partial_count() {
      meets = partial == held.meeting_partial(voice.source())
      level = if meets { meeting_level } else { fundamental_level / F64(partial).pow(1.5) }
      found.push(Sine { hertz: voice.hertz(partial), level })
    }
  }

  // The levels add up to one, so that six strings in step can't overload the loudspeaker.
  total = found.sum(sine => sine.level)
  found.map(sine => Sine { ..sine, level: sine.level / total })
}

test "the partials that meet are the loudest, and equal, so that the beat is deep" {
  heard = sines([:string(:a3, :middle, 0), :string(:d4, :middle, 0)], :pair(:note(:a3), :note(:d4)))
  loudest = heard.map(sine => sine.level).max()
  meeting = heard.filter(sine => sine.level == loudest)
  expect heard.size == 12 and meeting.size == 2
  expect (meeting[1].hertz - meeting[0].hertz).is_near(0.833, 0.001)
  expect heard.sum(sine => sine.level).is_near(1.0, 1e-9)
}

expect sines([:fork], :one(:fork)) == [Sine { hertz: 440.0, level: 1.0 }]
