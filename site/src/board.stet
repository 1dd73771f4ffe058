// The two canvases that show the market: a still backdrop, and what moves in front of it.
import browser
import ./art/backdrop { draw_backdrop }
import ./art/scene { draw_scene }
import ./art/shapes { fresh_pen }
import ./camera { Camera }
import ./rules/market { Market }

pub view Board(market: Market) {
  var size = (0.0, 0.0)
  var pixel_ratio = 1.0
  live camera = Camera.fit(market.floor.value, @size.0, @size.1)
  live floor = market.floor

  fn measure(element: HTMLElement) {
    @size = (F64(element.client_width), F64(element.client_height))
    @pixel_ratio = min(window.device_pixel_ratio, 2.0)
  }

  fn paint_frames(canvas: HTMLCanvasElement) {
    loop {
      now = await Window.next_frame()
      pen = fresh_pen(canvas, @camera, @pixel_ratio) else return
      draw_scene(pen, market, now / 1000.0)
    }
  }

  task paint_backdrop {
    restart on @camera, @floor, @pixel_ratio

    await next_draw()
    canvas = document.element("canvas#backdrop")
    pen = fresh_pen(canvas, @camera, @pixel_ratio) else return
    draw_backdrop(pen, @floor.value, @camera)
  }

  <div
    class="board"
    on.mount={
      measure(element)
      ResizeObserver(_ => measure(element)).observe(element)
    }
  >
    <canvas id="backdrop" aria-hidden="true"></canvas>
    <canvas
      id="scene"
      role="img"
      aria-label="The market"
      on.mount={await paint_frames(element)}
    ></canvas>
  </div>
}
