// A baseplate compass lying on the map, and what a hand can do to it.
import ./bearing { Bearing }
import ./lake { map_height, map_middle, map_width }
import ./vector { Vector }

// The plate is measured from the ring's center, with its arrow pointing up.
pub const half_width = 112.0
pub const nose = -310.0
pub const tail = 190.0
pub const ring_radius = 104.0

// Beyond this far from the center, a hand swings the plate and doesn't slide it.
pub const front_handle = -225.0
pub const back_handle = 118.0

// A long edge catches on a pin that comes this close, as it would on a pencil's point.
const catch_distance = 18.0

pub data Compass {
  center: Vector,
  plate: Bearing,    // Where its arrow points on the map.
  reading: Bearing,  // The number on the ring that's at the arrow's foot.
}

// Where the ring's N points on the map.
pub fn Compass.ring_north(self) -> Bearing { @plate.turned(-@reading.degrees) }

fn Compass.on_plate(self, place: Vector) -> Vector {
  (place - @center).rotated(-F64(@plate.degrees))
}

// The ring stays on the map, so the compass can't be lost.
fn Compass.centered_at(self, place: Vector) -> Compass {
  center = Vector {
    x: place.x.clamp(ring_radius, map_width - ring_radius),
    y: place.y.clamp(ring_radius, map_height - ring_radius),
  }

  Compass { ..self, center }
}

// How far the plate has to move to its right for the nearer long edge to touch the pin.
fn Compass.shift_to(self, pin: Vector) -> F64 {
  local = @on_plate(pin)
  if nose <= local.y <= tail { local.x - half_width.copysign(local.x) } else { F64.infinity() }
}

// The pin that a long edge is resting on.
pub fn Compass.pivot(self, pins: [Vector]) -> Vector? {
  pins.first_where(pin => @shift_to(pin).abs() < 0.5)
}

pub fn Compass.slid(self, step: Vector, pins: [Vector]) -> Compass {
  moved = @centered_at(@center + step)
  pin = pins.first_where(pin => moved.shift_to(pin).abs() <= catch_distance) else return moved
  moved.centered_at(moved.center + vector.along(@plate.turned(90)) * moved.shift_to(pin))
}

// Puts the back of a long edge on the pin, with the ring on the side that has more room. If that
// would take the ring off the map, it uses the middle or the front of the edge.
pub fn Compass.set_against(self, pin: Vector) -> Compass {
  side = half_width.copysign(@on_plate(map_middle).x - @on_plate(pin).x)
  centers = [-back_handle, 0.0, back_handle].map(y => {
    pin + Vector { x: side, y }.rotated(F64(@plate.degrees))
  })

  @centered_at(centers.first_where(center => @centered_at(center).center == center) else centers[0])
}

// Swings the whole compass clockwise, about a pin if it's resting on one.
pub fn Compass.swung(self, degrees: Int, pins: [Vector]) -> Compass {
  turned = Compass { ..self, plate: @plate.turned(degrees) }
  pin = @pivot(pins) else return turned
  moved = turned.centered_at(pin + (@center - pin).rotated(F64(degrees)))

  // The map's margin may have pushed it off the pin.
  if moved.pivot([pin]) is none { moved.set_against(pin) } else { moved }
}

// Turning the ring clockwise brings smaller numbers to the arrow.
pub fn Compass.twisted(self, degrees: Int) -> Compass {
  Compass { ..self, reading: @reading.turned(-degrees) }
}

pub type Grip = slide | swing | twist

// What a hand at this place would do to the plate.
pub fn Compass.plate_grip(self, place: Vector) -> Grip? {
  local = @on_plate(place)
  if local.x.abs() > half_width + 10.0 or not (nose - 10.0 <= local.y <= tail + 10.0) {
    return none
  }

  if front_handle < local.y < back_handle { :slide } else { :swing }
}

// A finger may be well outside the ring, but not at its hub, where a small slip is a large turn.
pub fn Compass.ring_grip(self, place: Vector) -> Grip? {
  if 20.0 <= place.distance_to(@center) <= ring_radius * 1.7 { :twist } else { none }
}

// Each move is worked out from where the drag began, so rounding to whole degrees never adds up.
pub data Drag { grip: Grip, from: Vector, held: Compass }

pub fn Drag.moved_to(self, place: Vector, pins: [Vector]) -> Compass {
  match @grip {
    :slide => @held.slid(place - @from, pins)
    :swing => @held.swung(@turn_about(@held.pivot(pins) else @held.center, place), pins)
    :twist => @held.twisted(@turn_about(@held.center, place))
  }
}

fn Drag.turn_about(self, pivot: Vector, place: Vector) -> Int {
  (place - pivot).rotated(-(@from - pivot).angle()).bearing().degrees
}
