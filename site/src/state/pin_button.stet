// A press on a pin button in the loading order. A search may move its row from under the pointer,
// and then there's no click, so it's the page that hears it let go.
import ../model/placement { Placement }
import ../model/project { Id }
import ./gesture
import ./pins { Press }

data Held { pointer: Int, x: F64, y: F64, press: Press }

var held: Held? = none

pub fn press(event: PointerEvent, parked: Placement) {
  if event.button != 0 { return }
  @held = Held {
    pointer: event.id,
    x: event.client_x,
    y: event.client_y,
    press: pins.press(parked),
  }
}

// `over` is the truck whose button the pointer is on. A press that has slid off does nothing.
pub fn release(event: PointerEvent, over: Id? = none) {
  button = @held.take() else return
  is_still = gesture.is_click(event.client_x - button.x, event.client_y - button.y)
  if button.pointer == event.id and (is_still or over == button.press.parked.truck.id) {
    pins.click(button.press)
  }
}

pub fn abandon() { @held = none }
