// The keys that are held, and which of their partials meet. Nothing here looks at the piano.
import ./notes { Interval, Source, interval_between }

// What's being played. A tuner has one hand on the lever, so it's never more than two things.
pub type Held = nothing | one(Source) | pair(Source, Source)

pub fn Held.has(self, source: Source) -> Bool {
  match self {
    :nothing => false
    :one(only) => source == only
    :pair(first, second) => source == first or source == second
  }
}

pub fn Held.is_same_as(self, other: Held) -> Bool {
  self == other or (self is :pair(first, second) and other == :pair(second, first))
}

// Lets go of a source that's held, or else holds it in place of the one that's been held longest.
pub fn Held.toggled(self, source: Source) -> Held {
  claim result.has(source) == not @has(source)

  match self {
    :nothing => :one(source)
    :one(only) => if only == source { :nothing } else { :pair(only, source) }
    :pair(first, second) if first == source and second == source => :nothing
    :pair(first, second) if second == source => :one(first)
    :pair(first, second) if first == source => :one(second)
    :pair(_, second) => :pair(second, source)
  }
}

// One key is heard as a unison among its own strings.
pub fn Held.interval(self) -> Interval? {
  match self {
    :one(:note(_)) => :unison
    :pair(first, second) => interval_between(first, second)
    else => none
  }
}

// The partial of `source` that nearly agrees with one of the other thing that's held.
pub fn Held.meeting_partial(self, source: Source) -> Int? {
  claim if self is :one(:note(_)) { result == 4 }

  interval = try @interval()
  :pair(first, second) = self else return interval.lower_partial
  is_lower = source.height() == min(first.height(), second.height())
  if is_lower { interval.lower_partial } else { interval.upper_partial }
}

// The textbook's equal temperament, in hundredths of a hertz. Only the proof below reads it.
spec fn textbook(source: Source) -> Int {
  :note(note) = source else return 44000
  [17461, 18500, 19600, 20765, 22000, 23308, 24694, 26163, 27718, 29366, 31113, 32963, 34923][Int(
    note
  )]
}

spec fn has_partial(source: Source, partial: Int) -> Bool {
  if source == :fork { partial == 1 } else { 1 <= partial <= 6 }
}

// Whether both have those partials, and they're within 1% of each other.
spec fn nearly_agree(one: Source, its_partial: Int, other: Source, other_partial: Int) -> Bool {
  (a, b) = (its_partial * textbook(one), other_partial * textbook(other))
  has_partial(one, its_partial) and has_partial(other, other_partial) and 100 * (a - b).abs() <= a
}

// The partials that are picked do nearly agree, and none are picked only if no two would.
pub proof fn the_right_partials_meet(one: Source, other: Source) {
  require one != other

  spec held = Held.pair(one, other)

  claim match (held.meeting_partial(one), held.meeting_partial(other)) {
    (some(a), some(b)) => nearly_agree(one, a, other, b)
    (none, none) => every a in 1..=6 {
      every b in 1..=6 { not nearly_agree(one, a, other, b) }
    }
    else => false
  }
}
