// A tuning pin. Its foot is held tight in the wood, so a lever on its head twists it before it
// turns it. The string follows the head, but only what the foot has turned will last.
import json { Json }
import ./overtones { Pitch, pitch_limit }

// How far a pin twists before its foot slips, in tenths of a cent.
pub type Grip = Int where 10 <= it <= 40

// One movement of the lever, in tenths of a cent. A positive one sharpens the string.
pub type Turn = Int where -2 * pitch_limit <= it <= 2 * pitch_limit

// `pitch` is what the string sounds now, and `foot` is what it would sound with no twist.
pub type Pin {
  pub readonly pitch: Pitch,
  pub readonly foot: Pitch,
  pub readonly grip: Grip,
  pub readonly found_at: Pitch,
}
  claim -@grip <= @pitch - @foot <= @grip
  claim every method { @grip == old @grip and @found_at == old @found_at }

pub Pin is Json

pub fn Pin.new(pitch: Pitch, grip: Grip) -> Pin {
  Pin { pitch, foot: pitch, grip, found_at: pitch }
}

pub fn Pin.twist(self) -> Int { @pitch - @foot }

pub fn Pin.is_settled(self) -> Bool {
  claim result == (@twist() == 0)

  @pitch == @foot
}

pub fn Pin.turn(edit self, amount: Turn) {
  claim @pitch == (old @pitch + amount).clamp(-pitch_limit, pitch_limit)

  // The foot stays where it is until the pin has twisted as far as its grip allows.
  claim @foot == old @foot or @twist().abs() == @grip
  claim if (@pitch - old @foot).abs() <= @grip { @foot == old @foot }

  // The foot is only ever dragged along behind the head.
  claim min(old @foot, @pitch) <= @foot <= max(old @foot, @pitch)

  @pitch = (@pitch + amount).clamp(-pitch_limit, pitch_limit)
  @foot = @foot.clamp(@pitch - @grip, @pitch + @grip)
}

// Rocking the lever works three quarters of the twist down into the foot, and the rest relaxes. So
// the pitch slips a little, and a tuner has to listen again.
pub fn Pin.settle(edit self) {
  claim @is_settled()
  claim @pitch == old @pitch - old @twist() / 4

  @pitch -= @twist() / 4
  @foot = @pitch
}

// A hard keystroke shakes out the twist.
pub fn Pin.strike_hard(edit self) {
  claim @is_settled() and @pitch == old @pitch - old @twist()
  claim (@pitch == old @pitch) == old @is_settled()

  @pitch = @foot
}
