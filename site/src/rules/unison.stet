// What the test of a unison records, and how it's judged.
import ./grades { Verdict, verdict_on }
import ./overtones { Pitch }
import ./piano { Trichord }
import ./pin { Pin }

// Where the test's blow left an outer string, and how far it moved it.
pub data Outer { pitch: Pitch, sprang: Int }

// All of its figures are in tenths of a cent. Both outer strings inherit the middle one's error.
pub data Unison { inherited: Pitch, left: Outer, right: Outer }

// The part of an outer string's error that's its own.
pub fn Unison.introduced(self, outer: Outer) -> Int {
  claim @inherited + result == outer.pitch

  outer.pitch - @inherited
}

// The highest of three pitches less the lowest.
pub fn spread_of(a: Pitch, b: Pitch, c: Pitch) -> Int {
  claim result == max((a - b).abs(), max((b - c).abs(), (a - c).abs()))

  max(a, max(b, c)) - min(a, min(b, c))
}

pub fn Unison.spread(self) -> Int { spread_of(@left.pitch, @inherited, @right.pitch) }

spec fn is_within(unison: Unison, limit: Int) -> Bool {
  (left, middle, right) = (unison.left.pitch, unison.inherited, unison.right.pitch)
  (left - middle).abs() <= limit
    and (right - middle).abs() <= limit
    and (left - right).abs() <= limit
}

pub fn Unison.verdict(self) -> Verdict {
  claim (result == :clean) == is_within(self, 3)
  claim (result == :off) == not is_within(self, 10)

  verdict_on(@spread())
}

// The same work on the outer strings gets the same verdict, wherever the middle one was left.
pub proof fn verdict_ignores_inheritance(one: Unison, other: Unison) {
  require one.introduced(one.left) == other.introduced(other.left)
  require one.introduced(one.right) == other.introduced(other.right)

  claim one.spread() == other.spread() and one.verdict() == other.verdict()
}

// Whether a hard blow could have left these strings as they are, with this result.
pub fn Unison.fits(self, strings: Trichord) -> Bool {
  @inherited == strings.middle.pin.pitch
    and @left.fits(strings.left.pin)
    and @right.fits(strings.right.pin)
}

fn Outer.fits(self, pin: Pin) -> Bool {
  @pitch == pin.pitch and pin.is_settled() and -pin.grip <= @sprang <= pin.grip
}
