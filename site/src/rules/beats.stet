// What can be heard when keys are held. The figures, the drawings and the loudspeaker all start
// from `voices`, which is the one place that looks at the mutes.
import ./notes { Interval, Note, Source, interval_between }
import ./overtones { Pitch, fork_hertz, overtone }
import ./piano { Piano, Side }

// One thing that's ringing.
pub type Voice = fork | string(note: Note, side: Side, pitch: Pitch)

pub fn Voice.source(self) -> Source {
  match self {
    :fork => :fork
    :string(note, _, _) => :note(note)
  }
}

pub fn Voice.label(self) -> Text {
  match self {
    :fork => "Fork"
    :string(note, side, _) => "{note.label} {side.name}"
  }
}

pub fn Voice.partial_count(self) -> Int {
  if self == :fork { 1 } else { overtones.partial_count }
}

pub fn Voice.hertz(self, partial: Int) -> F64 {
  match self {
    :fork => fork_hertz
    :string(note, _, pitch) => overtone(note, pitch, partial)
  }
}

// What's being played. A tuner has one hand on the lever, so it's never more than two things.
pub type Held = nothing | one(Source) | pair(Source, Source)

pub fn Held.has(self, source: Source) -> Bool {
  match self {
    :nothing => false
    :one(only) => source == only
    :pair(first, second) => source == first or source == second
  }
}

pub fn Held.is_same_as(self, other: Held) -> Bool {
  self == other or (self is :pair(first, second) and other == :pair(second, first))
}

// Lets go of a source that's held, or else holds it in place of the one that's been held longest.
pub fn Held.toggled(self, source: Source) -> Held {
  claim result.has(source) == not @has(source)

  match self {
    :nothing => :one(source)
    :one(only) => if only == source { :nothing } else { :pair(only, source) }
    :pair(first, second) if first == source and second == source => :nothing
    :pair(first, second) if second == source => :one(first)
    :pair(first, second) if first == source => :one(second)
    :pair(_, second) => :pair(second, source)
  }
}

// One key is heard as a unison among its own strings.
pub fn Held.interval(self) -> Interval? {
  match self {
    :one(:note(_)) => :unison
    :pair(first, second) => interval_between(first, second)
    else => none
  }
}

// The partial of `source` that nearly agrees with one of the other thing that's held.
pub fn Held.meeting_partial(self, source: Source) -> Int? {
  interval = try @interval()
  :pair(first, second) = self else return interval.lower_partial
  is_lower = source.height() == min(first.height(), second.height())
  if is_lower { interval.lower_partial } else { interval.upper_partial }
}

spec fn is_ringing(piano: Piano, held: Held, voice: Voice) -> Bool {
  match voice {
    :fork => held.has(:fork)
    :string(note, side, pitch) => {
      wire = piano.wire(note, side)
      held.has(:note(note)) and not wire.is_muted and pitch == wire.pin.pitch
    }
  }
}

pub fn voices(piano: Piano, held: Held) -> List<Voice> {
  // These are exactly the open strings of the keys that are held, at the pitches that they have
  // now.
  claim every voice: Voice { result.has(voice) == is_ringing(piano, held, voice) }

  match held {
    :nothing => []
    :one(only) => voices_of(piano, only)
    :pair(first, second) if first.height() <= second.height() =>
      voices_of(piano, first) + voices_of(piano, second)
    :pair(first, second) => voices_of(piano, second) + voices_of(piano, first)
  }
}

fn voices_of(piano: Piano, source: Source) -> List<Voice> {
  :note(note) = source else return [:fork]
  open_string(piano, note, :left)
    + open_string(piano, note, :middle)
    + open_string(piano, note, :right)
}

fn open_string(piano: Piano, note: Note, side: Side) -> List<Voice> {
  wire = piano.wire(note, side)
  if wire.is_muted { [] } else { [:string(note, side, wire.pin.pitch)] }
}

// A voice's overtone at the place where the held notes nearly agree.
pub data Tone { voice: Voice, partial: Int }

pub fn Tone.hertz(self) -> F64 { @voice.hertz(@partial) }

// The overtones that beat with each other, with the lower note's first.
pub fn meeting_tones(piano: Piano, held: Held) -> List<Tone> {
  claim every tone in result { is_ringing(piano, held, tone.voice) }

  voices(piano, held).filter_map(voice => {
    Tone { voice, partial: try held.meeting_partial(voice.source()) }
  })
}

// The pulsing between two overtones, where `lower` belongs to the lower note.
pub data Beat { lower: Tone, upper: Tone }

// Beats a second. It's positive if the interval is wider than pure, and negative if it's narrower.
pub fn Beat.rate(self) -> F64 { @upper.hertz() - @lower.hertz() }

// There's a beat between every two overtones that meet, even two from the same key.
pub fn beats(piano: Piano, held: Held) -> List<Beat> {
  claim every beat in result {
    is_ringing(piano, held, beat.lower.voice) and is_ringing(piano, held, beat.upper.voice)
  }

  tones = meeting_tones(piano, held)
  var found = List<Beat>()
  for later, upper in tones {
    for lower in tones[..later] { found.push(Beat { lower, upper }) }
  }

  found
}

// Nothing that's done to a muted string can change what's heard.
pub proof fn muted_strings_are_silent(one: Piano, other: Piano, held: Held) {
  require every note: Note {
    every side: Side {
      (a, b) = (one.wire(note, side), other.wire(note, side))
      (a.is_muted and b.is_muted) or a == b
    }
  }

  claim voices(one, held) == voices(other, held)
}

// The rate that the held notes would have if both were true. It's hardly different if both are out
// by the same amount, which is how an error gets passed on unheard.
pub fn Held.aim(self) -> F64? {
  interval = try @interval()
  :pair(:note(first), :note(second)) = self else return 0.0
  (lower, upper) = if Int(first) < Int(second) { (first, second) } else { (second, first) }
  overtone(upper, 0, interval.upper_partial) - overtone(lower, 0, interval.lower_partial)
}
