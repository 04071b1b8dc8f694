// A button often gives way to another control, which the rest of a double press would then work.
// Stet drops some of those presses, but none on a slider or the sky, nor one that lands elsewhere
// on the button than the first.
import browser

const double_press_time = 500ms

// A finger this many pixels outside a button still presses it.
const reach = 16.0

// Where a button was, if it has just been pressed and nothing else has been done since.
var just_pressed: DOMRect? = none

// This is settled as the pointer goes down, so it holds however long that press lasts.
var is_second = false

// Follows the presses on every button inside `page`.
pub fn follow(page: Element) {
  page.on_click(event => note_click(event), capture: true)
  page.on_pointerdown(event => note_pointer(event.client_x, event.client_y), capture: true)
  page.on_input(_ => @just_pressed = none)
}

fn note_click(event: Event) {
  button = event.target_element?.closest("button") else return
  @just_pressed = button.get_bounding_client_rect()
  forget_soon()
}

action forget_soon() {
  restart if running

  await sleep(double_press_time)
  @just_pressed = none
}

fn note_pointer(x: F64, y: F64) {
  @is_second = @just_pressed is some(box)
    and box.left - reach <= x <= box.right + reach
    and box.top - reach <= y <= box.bottom + reach
  if not @is_second { @just_pressed = none }
}

// Keeps the second half of a double press from reaching `control`, or anything inside it.
pub fn shield(control: Element) {
  control.on_pointerdown(event => drop_if_second(event), capture: true)

  // A browser moves a slider by these two.
  control.on_mousedown(event => drop_if_second(event), capture: true)
  control.on_touchstart(event => drop_if_second(event), capture: true, passive: false)

  // A click that comes from a key has no count.
  control.on_click(event => if event.detail > 0 { drop_if_second(event) }, capture: true)
}

fn drop_if_second(event: Event) {
  if not @is_second { return }
  event.prevent_default()
  event.stop_immediate_propagation()
}
