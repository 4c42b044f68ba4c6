// What can be heard when keys are held. The figures, the drawings and the loudspeaker all start
// from `voices`, which is the one place that looks at the mutes.
import ./notes { Interval, Note, Source, interval_between }
import ./overtones { Pitch, fork_hertz, overtone }
import ./piano { Piano, Side }

// One thing that's ringing.
pub type Voice = fork | string(note: Note, side: Side, pitch: Pitch)

pub fn Voice.source(self) -> Source {
  // The claims on `meeting_tones` and `beats` call this too, so they wouldn't notice a slip in it.
  claim if self is :string(note, _, _) { result == :note(note) } else { result == :fork }

  match self {
    :fork => :fork
    :string(note, _, _) => :note(note)
  }
}

pub fn Voice.partial_count(self) -> Int {
  if self == :fork { 1 } else { overtones.partial_count }
}

pub fn Voice.hertz(self, partial: Int) -> F64 {
  match self {
    :fork => fork_hertz
    :string(note, _, pitch) => overtone(note, pitch, partial)
  }
}

// What's being played. A tuner has one hand on the lever, so it's never more than two things.
pub type Held = nothing | one(Source) | pair(Source, Source)

pub fn Held.has(self, source: Source) -> Bool {
  match self {
    :nothing => false
    :one(only) => source == only
    :pair(first, second) => source == first or source == second
  }
}

pub fn Held.is_same_as(self, other: Held) -> Bool {
  self == other or (self is :pair(first, second) and other == :pair(second, first))
}

// Lets go of a source that's held, or else holds it in place of the one that's been held longest.
pub fn Held.toggled(self, source: Source) -> Held {
  claim result.has(source) == not @has(source)

  match self {
    :nothing => :one(source)
    :one(only) => if only == source { :nothing } else { :pair(only, source) }
    :pair(first, second) if first == source and second == source => :nothing
    :pair(first, second) if second == source => :one(first)
    :pair(first, second) if first == source => :one(second)
    :pair(_, second) => :pair(second, source)
  }
}

// One key is heard as a unison among its own strings.
pub fn Held.interval(self) -> Interval? {
  match self {
    :one(:note(_)) => :unison
    :pair(first, second) => interval_between(first, second)
    else => none
  }
}

// The partial of `source` that nearly agrees with one of the other thing that's held.
pub fn Held.meeting_partial(self, source: Source) -> Int? {
  claim if self is :one(:note(_)) { result == 4 }

  interval = try @interval()
  :pair(first, second) = self else return interval.lower_partial
  is_lower = source.height() == min(first.height(), second.height())
  if is_lower { interval.lower_partial } else { interval.upper_partial }
}

// The textbook's equal temperament, in hundredths of a hertz. Only the proof below reads it.
spec fn textbook(source: Source) -> Int {
  :note(note) = source else return 44000
  [17461, 18500, 19600, 20765, 22000, 23308, 24694, 26163, 27718, 29366, 31113, 32963, 34923][Int(
    note
  )]
}

spec fn has_partial(source: Source, partial: Int) -> Bool {
  if source == :fork { partial == 1 } else { 1 <= partial <= 6 }
}

// Whether both have those partials, and they're within 1% of each other.
spec fn nearly_agree(one: Source, its_partial: Int, other: Source, other_partial: Int) -> Bool {
  (a, b) = (its_partial * textbook(one), other_partial * textbook(other))
  has_partial(one, its_partial) and has_partial(other, other_partial) and 100 * (a - b).abs() <= a
}

// The partials that are picked do nearly agree, and none are picked only if no two would.
pub proof fn the_right_partials_meet(one: Source, other: Source) {
  require one != other

  spec held = Held.pair(one, other)

  claim match (held.meeting_partial(one), held.meeting_partial(other)) {
    (some(a), some(b)) => nearly_agree(one, a, other, b)
    (none, none) => every a in 1..=6 {
      every b in 1..=6 { not nearly_agree(one, a, other, b) }
    }
    else => false
  }
}

spec fn is_ringing(piano: Piano, held: Held, voice: Voice) -> Bool {
  match voice {
    :fork => held.has(:fork)
    :string(note, side, pitch) => {
      wire = piano.wire(note, side)
      held.has(:note(note)) and not wire.is_muted and pitch == wire.pin.pitch
    }
  }
}

// Voices are listed from the lowest key to the highest, and from left to right within a key.
spec fn rank(voice: Voice) -> Int {
  match voice {
    :fork => 3 * 16
    :string(note, side, _) => 3 * Int(note) + Int(side)
  }
}

pub fn voices(piano: Piano, held: Held) -> List<Voice> {
  // These are exactly the open strings of the keys that are held, at the pitches that they have
  // now.
  claim every voice: Voice { result.has(voice) == is_ringing(piano, held, voice) }
  claim every later in 0..result.size {
    every earlier in 0..later { rank(result[earlier]) < rank(result[later]) }
  }

  match held {
    :nothing => []
    :one(only) => voices_of(piano, only)
    :pair(first, second) if first == second => voices_of(piano, first)
    :pair(first, second) if first.height() <= second.height() =>
      voices_of(piano, first) + voices_of(piano, second)
    :pair(first, second) => voices_of(piano, second) + voices_of(piano, first)
  }
}

fn voices_of(piano: Piano, source: Source) -> List<Voice> {
  :note(note) = source else return [:fork]
  open_string(piano, note, :left)
    + open_string(piano, note, :middle)
    + open_string(piano, note, :right)
}

fn open_string(piano: Piano, note: Note, side: Side) -> List<Voice> {
  wire = piano.wire(note, side)
  if wire.is_muted { [] } else { [:string(note, side, wire.pin.pitch)] }
}

// The held keys that make a sound. It's these that decide which partials meet.
pub fn Held.sounding(self, piano: Piano) -> Held {
  claim result.has(:fork) == @has(:fork)
  claim every note: Note {
    result.has(:note(note))
      == (@has(:note(note)) and any side: Side { not piano.wire(note, side).is_muted })
  }

  match self {
    :nothing => :nothing
    :one(only) => if is_silent(piano, only) { :nothing } else { self }
    :pair(first, second) => match (is_silent(piano, first), is_silent(piano, second)) {
      (true, true) => :nothing
      (true, false) => :one(second)
      (false, true) => :one(first)
      (false, false) => self
    }
  }
}

fn is_silent(piano: Piano, source: Source) -> Bool { voices_of(piano, source).is_empty() }

// A voice's overtone at the place where the held notes nearly agree.
pub data Tone { voice: Voice, partial: Int }

pub fn Tone.hertz(self) -> F64 { @voice.hertz(@partial) }

spec fn is_meeting(piano: Piano, held: Held, tone: Tone) -> Bool {
  is_ringing(piano, held, tone.voice)
    and held.sounding(piano).meeting_partial(tone.voice.source()) == tone.partial
}

spec fn is_in_order(tones: [Tone]) -> Bool {
  every later in 0..tones.size {
    every earlier in 0..later { rank(tones[earlier].voice) < rank(tones[later].voice) }
  }
}

// The overtones that beat with each other, with the lower note's first.
pub fn meeting_tones(piano: Piano, held: Held) -> List<Tone> {
  claim every tone: Tone { result.has(tone) == is_meeting(piano, held, tone) }
  claim is_in_order(result)

  sounding = held.sounding(piano)
  voices(piano, held).filter_map(voice => {
    Tone { voice, partial: try sounding.meeting_partial(voice.source()) }
  })
}

// The pulsing between two overtones, where `lower` belongs to the lower note.
pub data Beat { lower: Tone, upper: Tone }

// Beats a second. It's positive if the interval is wider than pure, and negative if it's narrower.
pub fn Beat.rate(self) -> F64 { @upper.hertz() - @lower.hertz() }

spec fn has_no_repeats(all: [Beat]) -> Bool {
  every later in 0..all.size {
    every earlier in 0..later { all[earlier] != all[later] }
  }
}

// There's a beat between every two overtones that meet, even two from the same key.
pub fn beats(piano: Piano, held: Held) -> List<Beat> {
  claim every beat: Beat {
    result.has(beat)
      == (is_meeting(piano, held, beat.lower)
        and is_meeting(piano, held, beat.upper)
        and rank(beat.lower.voice) < rank(beat.upper.voice))
  }

  claim has_no_repeats(result)

  pairs_among(meeting_tones(piano, held))
}

spec fn is_paired(tones: [Tone], beat: Beat) -> Bool {
  tones.has(beat.lower) and rank(beat.lower.voice) < rank(beat.upper.voice)
}

fn pairs_among(tones: [Tone]) -> List<Beat> {
  proved require is_in_order(tones)
  claim every beat: Beat {
    result.has(beat) == (tones.has(beat.upper) and is_paired(tones, beat))
  }

  claim has_no_repeats(result)

  var found = List<Beat>()
  for later, upper in tones {
    invariant has_no_repeats(found)

    for earlier, lower in tones[..later] {
      invariant every beat: Beat {
        found.has(beat)
          == ((tones[..later].has(beat.upper) and is_paired(tones, beat))
            or (beat.upper == upper and tones[..earlier].has(beat.lower)))
      }

      found.push(Beat { lower, upper })
    }
  }

  found
}

// A tone's frequency, going by the piano and not by the pitch that the tone has noted.
spec fn hertz_now(piano: Piano, tone: Tone) -> F64 {
  match tone.voice {
    :fork => 440.0
    :string(note, side, _) => overtone(note, piano.wire(note, side).pin.pitch, tone.partial)
  }
}

// The rates that are shown, one for each beat.
pub fn rates(piano: Piano, held: Held) -> List<F64> {
  spec all = beats(piano, held)

  claim result.size == all.size
  claim every at, beat in all {
    identical(result[at], hertz_now(piano, beat.upper) - hertz_now(piano, beat.lower))
  }

  beats(piano, held).map(beat => beat.rate())
}

// Whether the same strings are open on both pianos, at the same pitches. Their muted strings, and
// the twist in any pin, may differ in any way.
pub spec fn have_same_open_strings(one: Piano, other: Piano) -> Bool {
  every note: Note {
    every side: Side {
      (a, b) = (one.wire(note, side), other.wire(note, side))
      a.is_muted == b.is_muted and (a.is_muted or a.pin.pitch == b.pin.pitch)
    }
  }
}

// Nothing that's done to a muted string can change what's heard, or any rate.
pub proof fn muted_strings_are_silent(one: Piano, other: Piano, held: Held) {
  require have_same_open_strings(one, other)

  claim voices(one, held) == voices(other, held)
  claim held.sounding(one) == held.sounding(other)
  claim meeting_tones(one, held) == meeting_tones(other, held)
  claim identical(rates(one, held), rates(other, held))
}

spec fn sound_alike(piano: Piano, one: Held, other: Held) -> Bool {
  one.sounding(piano) == other.sounding(piano)
    and identical(rates(piano, one), rates(piano, other))
    and identical(aim(piano, one), aim(piano, other))
}

// A key whose strings are all muted might as well not be held.
pub proof fn a_muted_key_is_silent(piano: Piano, held: Source, muted: Note) {
  require every side: Side { piano.wire(muted, side).is_muted }

  spec alone = meeting_tones(piano, :one(held))

  claim meeting_tones(piano, :pair(held, :note(muted))) == alone
  claim meeting_tones(piano, :pair(:note(muted), held)) == alone
  claim sound_alike(piano, :pair(held, :note(muted)), :one(held))
  claim sound_alike(piano, :pair(:note(muted), held), :one(held))
  claim sound_alike(piano, :one(:note(muted)), :nothing)
}

// The rate that the held notes would have if both were true. It's hardly different if both are out
// by the same amount, which is how an error gets passed on unheard.
pub fn Held.aim(self) -> F64? {
  interval = try @interval()
  :pair(:note(first), :note(second)) = self else return 0.0
  (lower, upper) = if Int(first) < Int(second) { (first, second) } else { (second, first) }
  overtone(upper, 0, interval.upper_partial) - overtone(lower, 0, interval.lower_partial)
}

// The aim for what can be heard of those keys.
pub fn aim(piano: Piano, held: Held) -> F64? { held.sounding(piano).aim() }
