// What the game's picture and the workshop's share: a still backdrop, which a canvas of their own
// goes in front of, and the same in words.
import browser
import ./art/backdrop { draw_backdrop }
import ./camera { Camera }
import ./message { Message, Spoken }
import ./rules/floor { Site }
import ./still_canvas { StillCanvas }

var size = (0.0, 0.0)
pub var pixel_ratio = 1.0

pub fn camera_on(site: Site) -> Camera { Camera.fit(site, @size.0, @size.1) }

fn measure(element: HTMLElement) {
  @size = (F64(element.client_width), F64(element.client_height))
  @pixel_ratio = min(window.device_pixel_ratio, 2.0)
}

pub view Picture(site: Site, children: view()) {
  live camera = camera_on(site)

  <div
    class="board"
    on.mount={
      measure(element)
      ResizeObserver(_ => measure(element)).observe(element)
    }
  >
    <StillCanvas
      id="backdrop"
      aria-hidden="true"
      subject={site}
      camera={@camera}
      pixel_ratio={@pixel_ratio}
      on.paint={draw_backdrop(value, site, @camera)}
    />
    children()
  </div>
}

// What the canvas shows, for a screen reader. Only the announcement is read out unasked.
pub view InWords(lines: [Text], announcement: Message) {
  <section class="in-words sr-only" aria-label="The market in words">
    <h3>"The market in words"</h3>
    <ul>
      for i, line in lines key i { <li>{line}</li> }
    </ul>
  </section>
  <p class="announcement sr-only" role="status"><Spoken message={announcement}/></p>
}
