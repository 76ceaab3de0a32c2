// The page's state, and everything that changes it.
import ./camera { Camera }
import ./compass { Drag }
import ./drill { Drill }
import ./vector { Vector }

data Hand { pointer: Int, drag: Drag }

pub var current = Drill(:open_water, Random.below(1_000_000_000))

// Only one pointer holds the compass at a time.
var hand: Hand? = none

// The ring is too small to set from afar.
pub live is_close_up = @current.phase is :setting(:ring) | :setting(:correction)

pub live view_of_map = if @is_close_up {
  camera.close_up(@current.compass.center)
} else {
  Camera {}
}

fn place_of(event: PointerEvent) -> Vector {
  @view_of_map.place_at(Vector { x: event.x, y: event.y }, event.width)
}

pub fn press(event: PointerEvent) {
  if event.button != 0 or @hand is not none { return }
  drag = @current.grab(place_of(event)) else return
  interrupt()
  @hand = Hand { pointer: event.id, drag }
}

pub fn move(event: PointerEvent) {
  if @hand is some(hand) and hand.pointer == event.id {
    @current.move_compass(hand.drag.moved_to(place_of(event), @current.pins()))
  }
}

pub fn release(event: PointerEvent) {
  if @hand?.pointer == event.id { @hand = none }
}

// Whatever else moves the compass or changes the stage ends a drag, which would otherwise undo it.
fn interrupt() { @hand = none }

pub fn nudge(degrees: Int) {
  interrupt()
  @current.nudge(degrees)
}

pub fn set_on_canoe() {
  interrupt()
  @current.set_on_canoe()
}

pub fn advance() {
  interrupt()
  @current.advance()
}

pub fn go_back() {
  interrupt()
  @current.go_back()
}
