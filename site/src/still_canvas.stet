// A canvas that isn't painted at every frame.
import browser
import ./art/shapes { Pen, fresh_pen }
import ./camera { Camera }

// `subject` is all that's drawn on it, and `on.paint` is called whenever that changes. It's also
// called after the browser resets its graphics, which wipes a canvas and sends `contextrestored`.
pub view StillCanvas<T: Copy + Equal + Owned>(
  subject: T,
  camera: Camera,
  pixel_ratio: F64,
  on.paint: Pen,
  ...canvas,
) {
  var surface: HTMLCanvasElement? = none
  var wipes = 0

  task paint {
    restart on subject, camera, pixel_ratio, @wipes

    await next_draw()
    pen = fresh_pen(@surface else return, camera, pixel_ratio) else return
    await on.paint(pen)
  }

  <canvas
    ...
    on.mount={
      @surface = element
      element.on_contextrestored(_ => @wipes += 1)
    }
  ></canvas>
}
