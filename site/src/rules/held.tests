test "a third key takes the place of the one held longest" {
  held = Held.nothing.toggled(:note(:a3)).toggled(:note(:d4))
  expect held.toggled(:note(:g3)) == :pair(:note(:d4), :note(:g3))
  expect held.toggled(:note(:a3)) == :one(:note(:d4))
}
