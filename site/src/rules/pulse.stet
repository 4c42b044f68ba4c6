// The loudness of a few nearly equal tones, as they drift in and out of step.
import math { tau }

// `phases` has how far through its cycle each tone is, in turns. Tones start in step, so one that
// isn't listed yet is at zero.
pub type Pulse { phases: List<F64> = [] }

pub fn Pulse.new() -> Pulse { Pulse {} }

// The phases are carried along, and not worked out from the clock, so that turning a pin changes
// the pace of the beat without making it jump.
pub fn Pulse.advance(edit self, frequencies: [F64], seconds: F64) {
  @phases = List.filled_by(frequencies.size, at => @phase(frequencies, at, seconds).floor_mod(1.0))
}

fn Pulse.phase(self, frequencies: [F64], at: Size, seconds_ahead: F64) -> F64 {
  (@phases.get(at) else 0.0) + (frequencies[at] - frequencies[0]) * seconds_ahead
}

// This is 1 when all the tones are in step, and 0 when they cancel or there are none.
pub fn Pulse.loudness(self, frequencies: [F64], seconds_ahead: F64) -> F64 {
  if frequencies.is_empty() { return 0.0 }
  var x = 0.0, y = 0.0
  for at in 0..frequencies.size {
    angle = tau * @phase(frequencies, at, seconds_ahead)
    x += angle.cos()
    y += angle.sin()
  }

  x.hypot(y) / F64(frequencies.size)
}

// How bright the lamp is. Flashing faster than three times a second can harm some people, so the
// flicker fades as the fastest beat nears that, and from there on the lamp is steady.
pub fn Pulse.glow(self, frequencies: [F64]) -> F64 {
  fastest = (frequencies.max() else return 0.0) - (frequencies.min() else return 0.0)
  depth = (3.0 - fastest).clamp(0.0, 1.0)
  depth * @loudness(frequencies, 0.0) + (1.0 - depth) * 0.6
}

test "two tones 2 Hz apart swell and fade twice a second" {
  for (seconds, expected) in [(0.0, 1.0), (0.125, 0.7071), (0.25, 0.0), (0.5, 1.0), (0.75, 0.0)] {
    expect Pulse().loudness([880.0, 882.0], seconds).is_near(expected, 1e-4)
  }
}

test "a change of pitch carries on from where the beat had got to" {
  var pulse = Pulse()
  pulse.advance([880.0, 882.0], 0.25)
  expect pulse.loudness([880.0, 881.0], 0.0).is_near(0.0, 1e-9)
  expect pulse.loudness([880.0, 881.0], 0.5).is_near(1.0, 1e-9)
}

test "the lamp follows a slow beat, and holds steady through a fast one" {
  var pulse = Pulse()
  pulse.advance([880.0, 881.0], 0.5)
  expect pulse.glow([880.0, 881.0]).is_near(0.0, 1e-9)
  expect pulse.glow([880.0, 887.0]) == Pulse().glow([880.0, 887.0])
}

expect Pulse().loudness([440.0], 0.3) == 1.0
expect Pulse().loudness([], 0.3) == 0.0
