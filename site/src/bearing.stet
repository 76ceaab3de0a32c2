// Bearings are whole degrees, clockwise from north, that wrap around at 360.
import json { Json }

pub type Degrees = Int where 0 <= it < 360

// The short way from one bearing to another. Clockwise is positive, and so is a half turn.
pub type Turn = Int where -180 < it <= 180

pub data Bearing { degrees: Degrees }
pub Bearing is Json

pub fn Bearing.new(degrees: Int) -> Bearing {
  claim (degrees - result.degrees) % 360 == 0

  Bearing { degrees: degrees.floor_mod(360) }
}

pub fn Bearing.turned(self, degrees: Int) -> Bearing {
  claim (@degrees + degrees - result.degrees) % 360 == 0

  Bearing(@degrees + degrees.floor_mod(360))
}

pub fn Bearing.opposite(self) -> Bearing {
  claim @gap(result) == 180

  @turned(180)
}

pub fn Bearing.turn_to(self, other: Bearing) -> Turn {
  claim @turned(result) == other

  clockwise = (other.degrees - @degrees).floor_mod(360)
  if clockwise > 180 { clockwise - 360 } else { clockwise }
}

// How far apart two bearings are, so 359 and 1 are two apart.
pub fn Bearing.gap(self, other: Bearing) -> Int {
  spec difference = (@degrees - other.degrees).abs()
  claim result == min(difference, 360 - difference)

  @turn_to(other).abs()
}

// Navigators write a bearing with three digits, as in 007°.
pub fn Bearing.label(self) -> Text { "{@degrees.zero_pad(3)}°" }

// How many degrees magnetic north lies east of true north, so west is negative. The drill's maps
// have enough of it that a forgotten correction can't pass for a slip of the hand.
pub type Declination = Int where -22 <= it <= -8 or 8 <= it <= 22

claim every declination: Declination { 8 <= declination.abs() <= 22 }

// How many degrees clockwise from the map's north the needle points, as the map lies in the canoe.
pub type Needle = Int where -135 <= it <= -45 or 45 <= it <= 135

claim every needle: Needle { 45 <= needle.abs() <= 135 }

// The compass bearing that follows this map bearing. East is subtracted, and west is added.
pub fn Bearing.to_magnetic(self, declination: Declination) -> Bearing {
  claim result.to_true(declination) == self

  @turned(-declination)
}

// The way across the map that a canoe goes when it's steered on this compass bearing.
pub fn Bearing.to_true(self, declination: Declination) -> Bearing {
  claim @turn_to(result) == declination

  @turned(declination)
}
