// What rings when keys are held. The figures, the drawings and the loudspeaker all start from here,
// so this is the one place where a mute silences a string.
import ./held { Held }
import ./notes { Note, Source }
import ./overtones { Pitch, fork_hertz, overtone }
import ./piano { Piano, Side }

// One thing that's ringing.
pub type Voice = fork | string(note: Note, side: Side, pitch: Pitch)

pub fn Voice.source(self) -> Source {
  // The claims on `meeting_tones` and `beats` call this too, so they wouldn't notice a slip in it.
  claim if self is :string(note, _, _) { result == :note(note) } else { result == :fork }

  match self {
    :fork => :fork
    :string(note, _, _) => :note(note)
  }
}

pub fn Voice.partial_count(self) -> Int {
  if self == :fork { 1 } else { overtones.partial_count }
}

pub fn Voice.hertz(self, partial: Int) -> F64 {
  match self {
    :fork => fork_hertz
    :string(note, _, pitch) => overtone(note, pitch, partial)
  }
}

internal spec fn is_ringing(piano: Piano, held: Held, voice: Voice) -> Bool {
  match voice {
    :fork => held.has(:fork)
    :string(note, side, pitch) => {
      wire = piano.wire(note, side)
      held.has(:note(note)) and not wire.is_muted and pitch == wire.pin.pitch
    }
  }
}

// Voices are listed from the lowest key to the highest, and from left to right within a key.
internal spec fn rank(voice: Voice) -> Int {
  match voice {
    :fork => 3 * 16
    :string(note, side, _) => 3 * Int(note) + Int(side)
  }
}

pub fn voices(piano: Piano, held: Held) -> List<Voice> {
  // These are exactly the open strings of the keys that are held, at the pitches that they have
  // now.
  claim every voice: Voice { result.has(voice) == is_ringing(piano, held, voice) }
  claim every later in 0..result.size {
    every earlier in 0..later { rank(result[earlier]) < rank(result[later]) }
  }

  match held {
    :nothing => []
    :one(only) => voices_of(piano, only)
    :pair(first, second) if first == second => voices_of(piano, first)
    :pair(first, second) if first.height() <= second.height() =>
      voices_of(piano, first) + voices_of(piano, second)
    :pair(first, second) => voices_of(piano, second) + voices_of(piano, first)
  }
}

fn voices_of(piano: Piano, source: Source) -> List<Voice> {
  :note(note) = source else return [:fork]
  open_string(piano, note, :left)
    + open_string(piano, note, :middle)
    + open_string(piano, note, :right)
}

fn open_string(piano: Piano, note: Note, side: Side) -> List<Voice> {
  wire = piano.wire(note, side)
  if wire.is_muted { [] } else { [:string(note, side, wire.pin.pitch)] }
}

// The held keys that make a sound. It's these that decide which partials meet.
pub fn sounding_keys(piano: Piano, held: Held) -> Held {
  claim result.has(:fork) == held.has(:fork)
  claim every note: Note {
    result.has(:note(note))
      == (held.has(:note(note)) and any side: Side { not piano.wire(note, side).is_muted })
  }

  match held {
    :nothing => :nothing
    :one(only) => if is_silent(piano, only) { :nothing } else { held }
    :pair(first, second) => match (is_silent(piano, first), is_silent(piano, second)) {
      (true, true) => :nothing
      (true, false) => :one(second)
      (false, true) => :one(first)
      (false, false) => held
    }
  }
}

fn is_silent(piano: Piano, source: Source) -> Bool { voices_of(piano, source).is_empty() }
