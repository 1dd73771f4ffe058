// The canvas that a market is built on.
import ../art/draft { draw_pieces }
import ../art/marks { draw_cursor }
import ../camera { Point }
import ../picture { Picture }
import ../pointers { follow_pointer }
import ../still_canvas { StillCanvas }
import ./drafting

live site = drafting.layout.site()
live camera = picture.camera_on(@site)

// As in play, an edit is made when the pointer is let go. But a press has to begin and end inside
// the market. A pinch only drops the drag, while a cancel also drops what earlier presses began.
live pointer = follow_pointer(
  @camera,
  point => is_inside(point),
  on.point: drafting.point_at(value.cell()),
  on.press: drafting.start_drag(),
  on.release: release(value),
  on.cancel: drafting.cancel(),
  on.pinch: drafting.drop_drag(),
)

fn is_inside(point: Point) -> Bool { drafting.bench.has_tile(point.cell()) }

fn release(point: Point) {
  drafting.point_at(point.cell())
  if is_inside(point) { drafting.act(:end_drag) } else { drafting.cancel() }
}

pub view Easel() {
  live marked = drafting.bench.marked()
  live cursor = drafting.bench.cursor

  <Picture site={@site}>
    <StillCanvas
      id="draft"
      role="application"
      tabindex="0"
      autofocus
      aria-label="The market. The arrows move over its tiles, and Enter uses the tool."
      subject={(drafting.layout, @cursor, @marked)}
      camera={@camera}
      pixel_ratio={picture.pixel_ratio}
      on.paint={
        draw_pieces(value, drafting.layout)
        draw_cursor(value, @cursor, @marked)
      }
      on.pointerdown={@pointer.down(event)}
      on.pointermove={@pointer.move(event)}
      on.pointerup={@pointer.up(event)}
      on.pointercancel={@pointer.cancel()}
      on.keydown.enter={if not event.repeat { drafting.act(:press) }}
      on.keydown.space.prevent={if not event.repeat { drafting.act(:press) }}
    />
  </Picture>
}
