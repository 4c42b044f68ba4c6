// Times beats as a tuner does. She taps once at each swell, and times are in milliseconds.

// After a gap this long, the next tap begins a new count.
const longest_gap = 8000.0

pub type Stopwatch { pub readonly taps: Int = 0, first: F64 = 0.0, last: F64 = 0.0 }

pub fn Stopwatch.new() -> Stopwatch { Stopwatch {} }

pub fn Stopwatch.tap(edit self, now: F64) {
  if @taps == 0 or now - @last > longest_gap { self = Stopwatch { first: now } }
  @taps += 1
  @last = now
}

// The first tap only starts the clock.
pub fn Stopwatch.beats(self) -> Int { max(@taps - 1, 0) }

pub fn Stopwatch.seconds(self) -> F64 { (@last - @first) / 1000.0 }

pub fn Stopwatch.rate(self) -> F64? {
  if @last > @first { F64(@beats()) / @seconds() } else { none }
}

fn rate_of(taps: [F64]) -> F64? {
  var watch = Stopwatch()
  for time in taps { watch.tap(time) }

  watch.rate()
}

expect rate_of([]) is none
expect rate_of([700.0]) is none
expect rate_of([700.0, 700.0]) is none
expect rate_of([1000.0, 2100.0, 3500.0]) == 0.8
expect rate_of([1000.0, 2000.0, 11_000.0, 11_500.0]) == 2.0
