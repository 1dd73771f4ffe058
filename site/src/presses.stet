// Tells the presses that were meant from those that weren't, for the whole page.
import browser
import widgets/dialog
import ./camera { Point }

// After a press on something that goes away, another that's this soon and this near is taken for
// the second half of a double click or tap.
const double_press_ms = 700.0
const double_press_pixels = 48.0

type Press { pressed: Element, at: Point, ended_ms: F64 }

var last_press: Press? = none
var is_second_half = false

// This is true from when a second finger lands, anywhere on the page, until a new press begins.
pub var is_pinch = false

// A picture asks this as a pointer goes down on it.
pub fn is_meant(event: PointerEvent) -> Bool { not @is_pinch and not repeats_last_press(event) }

// It goes by the events' own times, since a busy page may hear of them late.
fn repeats_last_press(event: PointerEvent) -> Bool {
  @last_press is some(last)
    and not last.pressed.is_connected
    and event.time_stamp - last.ended_ms <= double_press_ms
    and place_of(event).distance_to(last.at) <= double_press_pixels
}

fn place_of(event: PointerEvent) -> Point { Point { x: event.client_x, y: event.client_y } }

// The page's outermost element calls these two.
pub fn note_down(event: PointerEvent) { @is_second_half = repeats_last_press(event) }

pub fn note_up(event: PointerEvent) {
  if @is_second_half { return }
  target = browser.event_of(event.handle)?.target_element else return

  // A button has stayed put even if its icon is replaced.
  pressed: Element = target.closest("button") else target
  @last_press = Press { pressed, at: place_of(event), ended_ms: event.time_stamp }
}

// Use this for a dialog that the first half of a double press can uncover, or put under the
// pointer. A pointerdown never leaves a dialog, so the page wouldn't hear of the second half.
pub view GuardedDialog(on.close, children: view(), ...dialog) {
  <dialog.Dialog ... on.close={on.close()} on.pointerdown={note_down(event)}>
    children()
  </dialog.Dialog>
}

// Keeps the rest of a press that wasn't meant from every handler, and from moving the focus.
pub fn stop_unmeant() {
  window.on_pointerdown(event => begin(event), capture: true)
  window.on_pointermove(event => stop_if_pinching(event), capture: true)
  window.on_pointerup(event => stop_if_pinching(event), capture: true)
  window.on_mousedown(event => if @is_second_half { stop(event) }, capture: true)

  // A click that a key makes has a `detail` of 0.
  window.on_click(
    event => if event.detail > 0 and replace(edit @is_second_half, false) { stop(event) },
    capture: true,
  )
}

// A finger is primary only if no other was down when it landed.
fn begin(event: browser.PointerEvent) {
  @is_second_half = false
  @is_pinch = event.pointer_type == "touch" and not event.is_primary
}

fn stop_if_pinching(event: browser.PointerEvent) {
  if @is_pinch and event.pointer_type == "touch" { stop(event) }
}

fn stop(event: Event) {
  event.prevent_default()
  event.stop_immediate_propagation()
}
