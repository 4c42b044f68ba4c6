// The proofs that a muted string contributes nothing, to the sound, the beats or the aim.
import ./aims
import ./beats { meeting_tones, rates }
import ./held { Held }
import ./notes { Note, Source }
import ./piano { Piano, Side }
import ./ringing { sounding_keys, voices }

// Whether the same strings are open on both pianos, at the same pitches. Their muted strings, and
// the twist in any pin, may differ in any way.
pub spec fn have_same_open_strings(one: Piano, other: Piano) -> Bool {
  every note: Note {
    every side: Side {
      (a, b) = (one.wire(note, side), other.wire(note, side))
      a.is_muted == b.is_muted and (a.is_muted or a.pin.pitch == b.pin.pitch)
    }
  }
}

// Nothing that's done to a muted string can change what's heard, or any rate.
pub proof fn muted_strings_are_silent(one: Piano, other: Piano, held: Held) {
  require have_same_open_strings(one, other)

  claim voices(one, held) == voices(other, held)
  claim sounding_keys(one, held) == sounding_keys(other, held)
  claim meeting_tones(one, held) == meeting_tones(other, held)
  claim identical(rates(one, held), rates(other, held))
}

spec fn sound_alike(piano: Piano, one: Held, other: Held) -> Bool {
  sounding_keys(piano, one) == sounding_keys(piano, other)
    and identical(rates(piano, one), rates(piano, other))
    and identical(aims.heeding_mutes(piano, one), aims.heeding_mutes(piano, other))
}

// A key whose strings are all muted might as well not be held.
pub proof fn a_muted_key_is_silent(piano: Piano, held: Source, muted: Note) {
  require every side: Side { piano.wire(muted, side).is_muted }

  spec alone = meeting_tones(piano, :one(held))

  claim meeting_tones(piano, :pair(held, :note(muted))) == alone
  claim meeting_tones(piano, :pair(:note(muted), held)) == alone
  claim sound_alike(piano, :pair(held, :note(muted)), :one(held))
  claim sound_alike(piano, :pair(:note(muted), held), :one(held))
  claim sound_alike(piano, :one(:note(muted)), :nothing)
}
