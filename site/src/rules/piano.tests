import ./overtones { Pitch }

// A piano for tests, with the strip in and every string at true pitch but for the middle ones
// given.
pub fn piano_with(pitches: [(Note, Pitch)]) -> Piano {
  muted = Wire { pin: Pin(0, 20), is_muted: true }
  trichord = Trichord { left: muted, middle: Wire { pin: Pin(0, 20) }, right: muted }
  var piano = Piano { trichords: List.filled(13, trichord) }
  for (note, pitch) in pitches { piano.trichord(note).middle.pin = Pin(pitch, 20) }

  piano
}

test "a neglected piano needs work on every note and every unison" (seed: Int) {
  piano = neglected(seed)
  expect not piano.has_strip()
  for trichord in piano.trichords {
    expect 30 <= trichord.middle.pin.pitch.abs() <= 80
    for outer in [trichord.left, trichord.right] {
      expect 12 <= (outer.pin.pitch - trichord.middle.pin.pitch).abs() <= 45
    }

    expect trichord.is_settled()
  }
}
