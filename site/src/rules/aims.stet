// The beat rates to aim for.
import ./held { Held }
import ./overtones { overtone }
import ./piano { Piano }
import ./ringing { sounding_keys }

// The rate that the held notes would have if both were true. It's hardly different if both are out
// by the same amount, which is how an error gets passed on unheard.
pub fn ignoring_mutes(held: Held) -> F64? {
  interval = try held.interval()
  :pair(:note(first), :note(second)) = held else return 0.0
  (lower, upper) = if Int(first) < Int(second) { (first, second) } else { (second, first) }
  overtone(upper, 0, interval.upper_partial) - overtone(lower, 0, interval.lower_partial)
}

// The aim for what can be heard of those keys, so one that's wholly muted is left out.
pub fn heeding_mutes(piano: Piano, held: Held) -> F64? {
  ignoring_mutes(sounding_keys(piano, held))
}
