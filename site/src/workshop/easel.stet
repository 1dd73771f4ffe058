// The canvas that a market is built on.
import browser
import ../art/draft { draw_pieces }
import ../art/marks { draw_cursor }
import ../picture { Picture }
import ../presses
import ./drafting

live site = drafting.layout.site()
live camera = picture.camera_on(@site)

// As in play, an edit is made when the pointer is let go, unless that's outside the market.
var pressing_id: Int? = none

// Returns false if the pointer is outside the market.
fn follow(event: PointerEvent) -> Bool {
  cell = @camera.point_at(event.x, event.y).cell()
  drafting.point_at(cell)
  drafting.bench.has_tile(cell)
}

fn press(event: PointerEvent) {
  if event.button != 0 or not presses.is_meant(event) or not follow(event) { return }
  @pressing_id = event.id
  drafting.start_drag()
}

fn release(event: PointerEvent) {
  if @pressing_id != event.id { return }
  @pressing_id = none
  if follow(event) { drafting.act(:end_drag) } else { drafting.cancel() }
}

fn let_go() {
  @pressing_id = none
  drafting.cancel()
}

pub view Easel() {
  var wipes = 0
  live marked = drafting.bench.marked()
  live cursor = drafting.bench.cursor

  task paint {
    restart on drafting.layout, @cursor, @marked, @camera, picture.pixel_ratio, @wipes

    await next_draw()
    pen = picture.pen_on(document.element("canvas#draft"), @camera) else return
    draw_pieces(pen, drafting.layout)
    draw_cursor(pen, @cursor, @marked)
  }

  task drop_a_pinched_drag {
    run while presses.is_pinch

    @pressing_id = none
    drafting.drop_drag()
  }

  <Picture site={@site}>
    <canvas
      id="draft"
      role="application"
      tabindex="0"
      autofocus
      aria-label="The market. The arrows move over its tiles, and Enter uses the tool."
      on.mount={element.on_contextrestored(_ => @wipes += 1)}
      on.pointerdown={press(event)}
      on.pointermove={if @pressing_id is none or @pressing_id == event.id { _ = follow(event) }}
      on.pointerup={release(event)}
      on.pointercancel={let_go()}
      on.keydown.enter={if not event.repeat { drafting.act(:press) }}
      on.keydown.space.prevent={if not event.repeat { drafting.act(:press) }}
    ></canvas>
  </Picture>
}
