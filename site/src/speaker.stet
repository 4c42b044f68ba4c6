// The loudspeaker. It's a port so that tests can listen in.
import browser
import ./rules/timbre { Sine }

pub port Speaker {
  // Starts these in step, in place of whatever was sounding.
  strike(sines: [Sine], is_hard: Bool)

  // Slides the sines that are sounding to new frequencies.
  retune(sines: [Sine])
}

const held_volume = 0.25

var audio: AudioContext? = none

// These two belong to the notes that are sounding.
var envelope: GainNode? = none
var oscillators: List<OscillatorNode> = []

pub data WebAudio {}

pub WebAudio is Speaker {
  fn strike(self, sines: [Sine], is_hard: Bool) {
    damp()
    if not sines.is_empty() { start(sines, is_hard) }
  }

  fn retune(self, sines: [Sine]) { slide(sines) }
}

fn start(sines: [Sine], is_hard: Bool) {
  // A browser allows sound only after a press, so this isn't made until it's needed.
  if @audio is none and window.supports("AudioContext") { @audio = AudioContext() }
  context = @audio else return
  at = context.current_time + 0.02
  volume = GainNode(context, gain: 0.0)
  volume.gain.set_value_at_time(0.0, at)
  volume.gain.linear_ramp_to_value_at_time(if is_hard { 0.9 } else { 0.5 }, at + 0.008)

  // A real note would die away. This one sinks to a steady level, to leave time for counting.
  volume.gain.set_target_at_time(held_volume, at + 0.008, 0.25)
  volume.connect(context.destination)
  @oscillators = sines.map(sine => start_sine(context, sine, volume, at))
  @envelope = volume
}

fn slide(sines: [Sine]) {
  context = @audio else return
  for at in 0..min(sines.size, @oscillators.size) {
    @oscillators[at].frequency.set_value_at_time(sines[at].hertz, context.current_time)
  }
}

fn start_sine(context: AudioContext, sine: Sine, output: GainNode, at: F64) -> OscillatorNode {
  oscillator = OscillatorNode(context, frequency: sine.hertz)
  level = GainNode(context, gain: sine.level)
  oscillator.connect(level)
  level.connect(output)
  oscillator.start(at)
  oscillator
}

// Fades quickly, since stopping at once would click.
fn damp() {
  (some(context), some(volume)) = (@audio, @envelope.take()) else return
  now = context.current_time
  volume.gain.cancel_scheduled_values(now)
  volume.gain.set_target_at_time(0.0, now, 0.02)
  for oscillator in @oscillators { oscillator.stop(now + 0.2) }
  @oscillators.clear()
}
