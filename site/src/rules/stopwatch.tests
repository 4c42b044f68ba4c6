// Milliseconds from one swell to the next.
type Period = Int where 60 <= it <= 60_000

type Beats = Int where 1 <= it <= 12

// She counts some beats, and then lets some swells go by.
data Spell { counted: Beats, missed: Beats }

test "no rest is ever counted as a beat" (period: Period, spells: List<Spell>) {
  rate = 1000.0 / F64(period)
  var watch = Stopwatch(), swell = 0
  for spell in spells {
    for beats in 0..=spell.counted {
      watch.tap(F64(swell * period), [rate])
      swell += 1
      expect watch.beats() == beats
      if beats == 0 {
        expect watch.rate() is none
      } else {
        expect (watch.rate() else 0.0).is_near(rate, 1e-9)
      }
    }

    swell += spell.missed
  }
}

// How long she takes over a beat, as a percentage of the right time.
type Pace = Int where 85 <= it <= 115

test "an unsteady hand doesn't lose her count" (period: Period, paces: List<Pace>) {
  rates = [1000.0 / F64(period)]
  var watch = Stopwatch(), now = 0
  watch.tap(0.0, rates)
  for pace in paces {
    now += period * pace / 100
    watch.tap(F64(now), rates)
  }

  expect watch.beats() == paces.size
}
