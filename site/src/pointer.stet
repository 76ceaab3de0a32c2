// The mouse or finger that has hold of the compass.
import ./camera
import ./compass { Drag }
import ./session
import ./vector { Vector }

data Hand { pointer: Int, drag: Drag }

// Only one pointer holds the compass at a time.
var hand: Hand? = none

fn place_of(event: PointerEvent) -> Vector {
  camera.view_of_map.place_at(Vector { x: event.x, y: event.y }, event.width)
}

pub fn press(event: PointerEvent) {
  if event.button != 0 or @hand is not none { return }
  drag = session.current.grab(place_of(event)) else return
  session.interrupt()
  @hand = Hand { pointer: event.id, drag }
}

pub fn move(event: PointerEvent) {
  if @hand is some(hand) and hand.pointer == event.id {
    session.move_compass(hand.drag.moved_to(place_of(event), session.current.pins()))
  }
}

pub fn release(event: PointerEvent) {
  if @hand?.pointer == event.id { let_go() }
}

pub fn let_go() { @hand = none }
