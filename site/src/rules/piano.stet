// One octave of a piano. Each note has three strings, and each string has a pin and may be muted.
import random
import ./notes { Note }
import ./pin { Pin }

pub type Side = left | middle | right

pub table Side.opposite(self) -> Side {
  :left   => :right
  :middle => :middle
  :right  => :left
}

pub data Wire { pin: Pin, is_muted: Bool = false }

pub data Trichord { left: Wire, middle: Wire, right: Wire }

pub fn Trichord.wire(self, side: Side) -> edit Wire {
  match side {
    :left => @left
    :middle => @middle
    :right => @right
  }
}

pub fn Trichord.is_open(self) -> Bool {
  not (@left.is_muted or @middle.is_muted or @right.is_muted)
}

// The hammer hits all three strings, whether or not they're muted.
pub fn Trichord.strike_hard(edit self) {
  for side in Side.all { @wire(side).pin.strike_hard() }
}

pub data Piano { trichords: List<Trichord> } where trichords.size == Note.all.size

pub fn Piano.trichord(self, note: Note) -> edit Trichord { @trichords[Int(note)] }

pub fn Piano.wire(self, note: Note, side: Side) -> Wire {
  // Most claims about strings call this too, so they wouldn't notice a slip in it.
  spec strings = @trichords[Int(note)]

  claim result == [strings.left, strings.middle, strings.right][Int(side)]

  @trichord(note).wire(side)
}

// Whether a tuner's felt strip is in, which leaves only the middle string of each note open.
pub fn Piano.has_strip(self) -> Bool {
  claim result == every note: Note { @wire(note, :left).is_muted and @wire(note, :right).is_muted }

  @trichords.all(it => it.left.is_muted and it.right.is_muted)
}

// Whether the strings of `note` have lost their twist, and nothing else about the piano has
// changed.
pub spec fn is_struck(was: Piano, now: Piano, note: Note) -> Bool {
  every other: Note {
    every side: Side {
      (a, b) = (was.wire(other, side), now.wire(other, side))
      if other == note {
        b.pin.pitch == a.pin.foot
          and b.pin.foot == a.pin.foot
          and b.is_muted == a.is_muted
          and b.pin.grip == a.pin.grip
          and b.pin.found_at == a.pin.found_at
      } else {
        b == a
      }
    }
  }
}

// Whether no string differs between the two pianos, unless it's this one.
pub spec fn differ_only_at(was: Piano, now: Piano, note: Note, side: Side) -> Bool {
  every other: Note {
    every its_side: Side {
      (other == note and its_side == side) or now.wire(other, its_side) == was.wire(other, its_side)
    }
  }
}

// A piano that has been left alone for a year. Most of its notes have gone flat.
pub fn neglected(seed: Int) -> Piano {
  var rng = random.new(seed)
  Piano { trichords: List.filled_by(Note.all.size, _ => drifted_trichord(edit rng)) }
}

fn drifted_trichord(edit rng: random.Rng) -> Trichord {
  pitch = drift(edit rng, 30, 80, flat_chance: 0.75)
  Trichord {
    left: wire_at(edit rng, pitch + drift(edit rng, 12, 45)),
    middle: wire_at(edit rng, pitch),
    right: wire_at(edit rng, pitch + drift(edit rng, 12, 45)),
  }
}

fn drift(edit rng: random.Rng, least: Int, most: Int, flat_chance: F64 = 0.5) -> Int {
  size = rng.between(least, most)
  if rng.chance(flat_chance) { -size } else { size }
}

fn wire_at(edit rng: random.Rng, pitch: Int) -> Wire {
  Wire { pin: Pin(pitch, rng.between(14, 30)) }
}
