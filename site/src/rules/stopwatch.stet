// Times beats as a tuner does. She taps once at each swell, and times are in milliseconds.

// Whether a tap begins a new count after this gap. A slow beat needs longer than a fast one, and
// `rates` has those that are sounding, in beats a second.
fn ends_count(gap: F64, rates: [F64]) -> Bool {
  gap > 90_000.0 or (gap > 8000.0 and rates.any(rate => rate.abs() * gap / 1000.0 > 2.0))
}

pub type Stopwatch { pub readonly taps: Int = 0, first: F64 = 0.0, last: F64 = 0.0 }

pub fn Stopwatch.new() -> Stopwatch { Stopwatch {} }

pub fn Stopwatch.tap(edit self, now: F64, rates: [F64]) {
  gap = now - @last
  if @taps == 0 or ends_count(gap, rates) or @is_rest(gap) { self = Stopwatch { first: now } }
  @taps += 1
  @last = now
}

// Whether the gap is more than one and a half times the average so far. It goes by whole
// milliseconds, so that a float's rounding can't tip a tie.
fn Stopwatch.is_rest(self, gap: F64) -> Bool {
  @taps >= 2 and gap.round() * F64(@beats()) > 1.5 * (@last - @first).round()
}

// The first tap only starts the clock.
pub fn Stopwatch.beats(self) -> Int { max(@taps - 1, 0) }

pub fn Stopwatch.seconds(self) -> F64 { (@last - @first) / 1000.0 }

pub fn Stopwatch.rate(self) -> F64? {
  if @last > @first { F64(@beats()) / @seconds() } else { none }
}

fn rate_of(taps: [F64]) -> F64? {
  var watch = Stopwatch()
  for time in taps { watch.tap(time, [2.0]) }

  watch.rate()
}

expect rate_of([]) is none
expect rate_of([700.0]) is none
expect rate_of([700.0, 700.0]) is none
expect rate_of([1000.0, 2100.0, 3500.0]) == 0.8
expect rate_of([1000.0, 2000.0, 11_000.0, 11_500.0]) == 2.0

// The average gap is of the whole count, and is neither its first nor its last.
expect rate_of([0.0, 1000.0, 1500.0, 2500.0, 3750.0])?.round_to(2) == 1.07
expect rate_of([0.0, 1000.0, 1500.0, 2500.0, 3751.0]) is none

// A browser's clock has tenths of a millisecond, which a float can't hold exactly.
expect rate_of([1000.1, 2000.1, 3000.1, 4500.1])?.round_to(2) == 0.86

test ends_count {
  8000.0, [5.0]            => false
  8001.0, [5.0]            => true
  16_000.0, [0.01, -0.125] => false
  16_001.0, [0.01, -0.125] => true
  90_000.0, [0.0]          => false
  90_001.0, [0.0]          => true
}
