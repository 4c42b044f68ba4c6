test "a small nudge only twists the pin, and a hard blow undoes all of it" {
  var pin = Pin(-60, 20)
  pin.turn(15)
  expect (pin.pitch, pin.twist()) == (-45, 15)
  pin.strike_hard()
  expect pin.pitch == -60
}

test "a long pull turns the foot, and a hard blow takes back only the twist" {
  var pin = Pin(-60, 20)
  pin.turn(60)
  expect (pin.pitch, pin.twist()) == (0, 20)
  pin.strike_hard()
  expect pin.pitch == -20
}

test "a pin that was lowered springs back sharp" {
  var pin = Pin(50, 30)
  pin.turn(-50)
  pin.strike_hard()
  expect pin.pitch == 30
}

test "settling costs a quarter of the twist, and the rest survives a hard blow" {
  var pin = Pin(-60, 20)
  pin.turn(60)
  pin.settle()
  pin.strike_hard()
  expect pin.pitch == -5
}

test "pulling past the pitch and easing back leaves no twist" {
  var pin = Pin(-60, 20)
  pin.turn(80)
  pin.turn(-20)
  expect pin.pitch == 0 and pin.is_settled()
}

test "turning and settling reach any pitch in four rounds" (start: Pitch, goal: Pitch, grip: Grip) {
  var pin = Pin(start, grip)
  for _ in 0..4 {
    pin.turn(goal - pin.pitch)
    pin.settle()
  }

  pin.strike_hard()
  expect pin.pitch == goal
}
