test "a neglected piano needs work on every note and every unison" (seed: Int) {
  piano = neglected(seed)
  expect not piano.has_strip()
  for trichord in piano.trichords {
    expect 30 <= trichord.middle.pin.pitch.abs() <= 80
    for outer in [trichord.left, trichord.right] {
      expect 12 <= (outer.pin.pitch - trichord.middle.pin.pitch).abs() <= 45
    }

    expect Side.all.all(side => trichord.wire(side).pin.is_settled())
  }
}
