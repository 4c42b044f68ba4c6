// Times beats as a tuner does. She taps once at each swell, and times are in milliseconds.

// Once there's an average gap, one that's over this many times as long is a rest or a missed swell.
const rest_ratio = 1.5

// However steady she is, a count waits only for this many of the fastest beat, within these limits.
const beats_waited = 2.0
const shortest_wait = 8000.0
const longest_wait = 90_000.0

pub type Stopwatch { pub readonly taps: Int = 0, first: F64 = 0.0, last: F64 = 0.0 }

pub fn Stopwatch.new() -> Stopwatch { Stopwatch {} }

pub fn Stopwatch.tap(edit self, now: F64, rates: [F64]) {
  if @starts_new_count(now - @last, rates) { self = Stopwatch { first: now } }
  @taps += 1
  @last = now
}

// Whether a tap after this gap is the first of a count. `rates` has the beats that are sounding, in
// beats a second.
fn Stopwatch.starts_new_count(self, gap: F64, rates: [F64]) -> Bool {
  if @taps == 0 or gap > longest_wait { return true }
  if gap > shortest_wait and rates.any(rate => rate.abs() * gap / 1000.0 > beats_waited) {
    return true
  }

  // This goes by whole milliseconds, so that a float's rounding can't tip a tie.
  @taps >= 2 and gap.round() * F64(@beats()) > rest_ratio * (@last - @first).round()
}

// The first tap only starts the clock.
pub fn Stopwatch.beats(self) -> Int { max(@taps - 1, 0) }

pub fn Stopwatch.seconds(self) -> F64 { (@last - @first) / 1000.0 }

pub fn Stopwatch.rate(self) -> F64? {
  if @last > @first { F64(@beats()) / @seconds() } else { none }
}
