// How a picture follows the mouse or a finger. Play and the workshop differ only in the arguments
// that they give here.
import ./camera { Camera, Point }
import ./presses

// It follows one press at a time, and ignores other pointers meanwhile. A press ends in just one of
// three ways: it's let go, the browser cancels it, or a second finger makes it a pinch.
pub helper follow_pointer(
  camera: Camera,
  can_press_at: fn(Point) -> Bool,
  on.point: Point,
  on.press,
  on.release: Point,
  on.cancel,
  on.pinch,
) {
  var pressing_id: Int? = none
  pub live is_pressing = @pressing_id is not none

  pub fn down(event: PointerEvent) {
    point = camera.point_at(event.x, event.y)
    if event.button != 0 or not presses.is_meant(event) or not can_press_at(point) { return }
    @pressing_id = event.id
    on.point(point)
    on.press()
  }

  pub fn move(event: PointerEvent) {
    if @pressing_id is none or @pressing_id == event.id {
      on.point(camera.point_at(event.x, event.y))
    }
  }

  pub fn up(event: PointerEvent) {
    if @pressing_id != event.id { return }
    @pressing_id = none
    on.release(camera.point_at(event.x, event.y))
  }

  pub fn cancel() {
    @pressing_id = none
    on.cancel()
  }

  task drop_a_pinched_press {
    run while presses.is_pinch

    @pressing_id = none
    on.pinch()
  }
}
