// What the game's picture and the workshop's share: a still backdrop, which a canvas of their own
// goes in front of, and the same in words.
import browser
import ./art/backdrop { draw_backdrop }
import ./art/shapes { Pen, fresh_pen }
import ./camera { Camera }
import ./message { Message, Spoken }
import ./rules/floor { Site }

var size = (0.0, 0.0)
pub var pixel_ratio = 1.0

pub fn camera_on(site: Site) -> Camera { Camera.fit(site, @size.0, @size.1) }

pub fn pen_on(canvas: HTMLCanvasElement, camera: Camera) -> Pen? {
  fresh_pen(canvas, camera, @pixel_ratio)
}

fn measure(element: HTMLElement) {
  @size = (F64(element.client_width), F64(element.client_height))
  @pixel_ratio = min(window.device_pixel_ratio, 2.0)
}

// When the browser resets its graphics, it wipes each canvas and then sends it `contextrestored`.
// So one that isn't painted at every frame has to be painted again.
pub view Picture(site: Site, children: view()) {
  var wipes = 0

  task paint_backdrop {
    restart on site, @size, @pixel_ratio, @wipes

    await next_draw()
    camera = camera_on(site)
    draw_backdrop(pen_on(document.element("canvas#backdrop"), camera) else return, site, camera)
  }

  <div
    class="board"
    on.mount={
      measure(element)
      ResizeObserver(_ => measure(element)).observe(element)
    }
  >
    <canvas
      id="backdrop"
      aria-hidden="true"
      on.mount={element.on_contextrestored(_ => @wipes += 1)}
    ></canvas>
    children()
  </div>
}

// What the canvas shows, for a screen reader. Only the announcement is read out unasked.
pub view InWords(lines: [Text], announcement: Message) {
  <section class="in-words sr-only" aria-label="The market in words">
    <h3>"The market in words"</h3>
    <ul>
      for i, line in lines key i { <li>{line}</li> }
    </ul>
  </section>
  <p class="announcement sr-only" role="status"><Spoken message={announcement}/></p>
}
