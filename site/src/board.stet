// The two canvases that show the market: a still backdrop, and what moves in front of it.
import browser
import ./art/backdrop { draw_backdrop }
import ./art/scene { draw_scene }
import ./art/shapes { fresh_pen }
import ./camera { Camera }
import ./game
import ./words

var size = (0.0, 0.0)
var pixel_ratio = 1.0

live floor = game.position.floor
live view_of_market = Camera.fit(@floor.value, @size.0, @size.1)

fn measure(element: HTMLElement) {
  @size = (F64(element.client_width), F64(element.client_height))
  @pixel_ratio = min(window.device_pixel_ratio, 2.0)
}

fn paint_frames(canvas: HTMLCanvasElement) {
  loop {
    now = await Window.next_frame()
    pen = fresh_pen(canvas, @view_of_market, @pixel_ratio) else return
    draw_scene(pen, game.position, now / 1000.0)
  }
}

pub view Board() {
  task paint_backdrop {
    restart on @view_of_market, @floor, @pixel_ratio

    await next_draw()
    pen = fresh_pen(document.element("canvas#backdrop"), @view_of_market, @pixel_ratio) else return
    draw_backdrop(pen, @floor.value, @view_of_market)
  }

  <div
    class="board"
    on.mount={
      measure(element)
      ResizeObserver(_ => measure(element)).observe(element)
    }
  >
    <canvas id="backdrop" aria-hidden="true"></canvas>
    <canvas
      id="scene"
      role="img"
      aria-label={words.position(game.position)}
      on.mount={await paint_frames(element)}
    ></canvas>
  </div>
}
