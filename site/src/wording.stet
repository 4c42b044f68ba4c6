// How figures and names are put into words.
import ./rules/beats
import ./rules/held { Held }
import ./rules/notes { Note }
import ./rules/piano { Piano }
import ./rules/ringing { sounding_keys }
import ./rules/silence { have_same_open_strings }
import ./rules/unison { Unison }

// These three take tenths of a cent.
pub fn cents(tenths: Int) -> Text { "{tenths.abs() / 10}.{tenths.abs() % 10}¢" }

pub fn signed_cents(tenths: Int) -> Text {
  sign = if tenths > 0 { "+" } else if tenths < 0 { "−" } else { "" }
  "{sign}{cents(tenths)}"
}

pub fn sharp_or_flat(tenths: Int) -> Text {
  if tenths == 0 { return "true" }
  if tenths > 0 { "{cents(tenths)} sharp" } else { "{cents(tenths)} flat" }
}

// A rate with its side of pure, such as "0.83 wide". A unison or the fork has no such sides.
pub fn rate_text(rate: F64, held: Held) -> Text {
  figure = rate.abs().to_fixed(2)
  if figure == "0.00" or held.interval() is some(:unison | :fork_octave) { return figure }
  if rate > 0.0 { "{figure} wide" } else { "{figure} narrow" }
}

// The figure under "Beats a second".
pub fn heard_text(piano: Piano, held: Held) -> Text {
  claim never panics

  rates = beats.rates(piano, held)
  speeds = rates.map(rate => rate.abs()).sorted()
  match speeds {
    [] => "—"
    [_] => rate_text(rates[0], sounding_keys(piano, held))
    else => "{speeds[0].to_fixed(2)} to {speeds[speeds.size - 1].to_fixed(2)}"
  }
}

pub proof fn muted_strings_change_no_figure(one: Piano, other: Piano, held: Held) {
  require have_same_open_strings(one, other)

  claim heard_text(one, held) == heard_text(other, held)

  silence.muted_strings_are_silent(one, other, held)
}

pub fn note_list(all: [Note]) -> Text { word_list(all.map(note => note.label)) }

pub fn word_list(names: [Str]) -> Text {
  last = names.last() else return ""
  if names.size == 1 { last } else { "{names[..names.size - 1].join(", ")} and {last}" }
}

// A unison's verdict is never capitalized, so that it doesn't read as a grade.
pub fn unison_text(tested: Unison) -> Text {
  "{tested.verdict().name}, with a spread of {cents(tested.spread())}"
}

pub fn held_text(held: Held) -> Text {
  match held {
    :nothing => "Nothing is playing"
    :one(:fork) => "The fork alone"
    :one(only) => "{only.label()} alone"
    :pair(:fork, other) | :pair(other, :fork) => "{other.label()} with the fork"
    :pair(first, second) => {
      sources = [first, second].sorted_by(it => it.height())
      "{sources[0].label()} with {sources[1].label()}"
    }
  }
}

expect rate_text(-0.004, :pair(:note(:f3), :note(:f4))) == "0.00"
expect rate_text(-0.579, :pair(:note(:d4), :note(:g3))) == "0.58 narrow"
expect rate_text(-1.5, :one(:note(:d4))) == "1.50"
expect held_text(:pair(:note(:d4), :note(:g3))) == "G3 with D4"
expect [-7, 0, 123].map(signed_cents) == ["−0.7¢", "0.0¢", "+12.3¢"]
expect [-7, 0, 10].map(sharp_or_flat) == ["0.7¢ flat", "true", "1.0¢ sharp"]
expect note_list([:a3]) == "A3" and note_list([:a3, :d4, :g3]) == "A3, D4 and G3"
