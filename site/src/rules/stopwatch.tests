fn rate_of(taps: [F64]) -> F64? {
  var watch = Stopwatch()
  for time in taps { watch.tap(time, [2.0]) }

  watch.rate()
}

expect rate_of([]) is none
expect rate_of([700.0]) is none
expect rate_of([700.0, 700.0]) is none
expect rate_of([1000.0, 2100.0, 3500.0]) == 0.8
expect rate_of([1000.0, 2000.0, 11_000.0, 11_500.0]) == 2.0

// The average gap is of the whole count, and is neither its first nor its last.
expect rate_of([0.0, 1000.0, 1500.0, 2500.0, 3750.0])?.round_to(2) == 1.07
expect rate_of([0.0, 1000.0, 1500.0, 2500.0, 3751.0]) is none

// A browser's clock has tenths of a millisecond, which a float can't hold exactly.
expect rate_of([1000.1, 2000.1, 3000.1, 4500.1])?.round_to(2) == 0.86

fn is_too_late_for_second_tap(gap: F64, rates: [F64]) -> Bool {
  Stopwatch { taps: 1 }.starts_new_count(gap, rates)
}

test is_too_late_for_second_tap {
  8000.0, [5.0]            => false
  8001.0, [5.0]            => true
  16_000.0, [0.01, -0.125] => false
  16_001.0, [0.01, -0.125] => true
  90_000.0, [0.0]          => false
  90_001.0, [0.0]          => true
}

// Milliseconds from one swell to the next.
type Period = Int where 60 <= it <= 60_000

type Beats = Int where 1 <= it <= 12

// She counts some beats, and then lets some swells go by.
data Spell { counted: Beats, missed: Beats }

test "no rest is ever counted as a beat" (period: Period, spells: List<Spell>) {
  rate = 1000.0 / F64(period)
  var watch = Stopwatch(), swell = 0
  for spell in spells {
    for beats in 0..=spell.counted {
      watch.tap(F64(swell * period), [rate])
      swell += 1
      expect watch.beats() == beats
      if beats == 0 {
        expect watch.rate() is none
      } else {
        expect (watch.rate() else 0.0).is_near(rate, 1e-9)
      }
    }

    swell += spell.missed
  }
}

// How long she takes over a beat, as a percentage of the right time.
type Pace = Int where 85 <= it <= 115

test "an unsteady hand doesn't lose her count" (period: Period, paces: List<Pace>) {
  rates = [1000.0 / F64(period)]
  var watch = Stopwatch(), now = 0
  watch.tap(0.0, rates)
  for pace in paces {
    now += period * pace / 100
    watch.tap(F64(now), rates)
  }

  expect watch.beats() == paces.size
}
