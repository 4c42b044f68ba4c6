// Her own count of the beats.
import ./playing
import ./rules/stopwatch { Stopwatch }

pub var watch = Stopwatch()

pub live can_count = not playing.rates.is_empty()

pub fn tap(time: F64) {
  if @can_count { @watch.tap(time, playing.rates) }
}

// A count is of the strings as they were, so it's dropped as soon as one of them changes.
task drop_stale_count {
  restart on playing.voices

  @watch = Stopwatch()
}
