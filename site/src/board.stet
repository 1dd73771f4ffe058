// The canvas that the game is played on.
import browser
import ./art/scene { Scene, draw_scene }
import ./art/shapes { fresh_pen }
import ./camera { Point }
import ./controls
import ./game
import ./picture { Picture }
import ./pointers { follow_pointer }
import ./words

live site = game.position.floor.site()
live view_of_market = picture.camera_on(@site)

// A move is shown while the pointer is over it, and made when the pointer is let go. So a finger
// can look before it leaps, and the crab can be dragged to where it should go.
var aimed_at: Point? = none

live pointer = follow_pointer(
  @view_of_market,
  _ => true,
  on.point: @aimed_at = value,
  on.release: release(value),
  on.cancel: @aimed_at = none,
  on.pinch: @aimed_at = none,
)

fn release(point: Point) {
  game.press_at(point)
  @aimed_at = none
}

live handles = controls.handles(game.position)

live aim = if @aimed_at is some(point) {
  controls.move_at(game.position, point)
} else {
  game.considered
}

fn paint_frames(canvas: HTMLCanvasElement) {
  var last_frame = await Window.next_frame()
  loop {
    now = await Window.next_frame()
    game.pass_time((now - last_frame) / 1000.0)
    last_frame = now

    // The moves are still shown, but the waves and the gulls hold still for those who ask.
    seconds = if Window.matches_media("(prefers-reduced-motion: reduce)") {
      0.0
    } else {
      now / 1000.0
    }

    pen = fresh_pen(canvas, @view_of_market, picture.pixel_ratio) else return
    draw_scene(pen, Scene {
      market: game.position,
      last_motion: game.last_motion,
      handles: @handles,
      aim: @aim,
      hint: game.hint,
      seconds,
    })
  }
}

pub view Board() {
  <Picture site={@site}>
    <canvas
      id="scene"
      role="img"
      aria-label={words.position(game.position)}
      class.aiming={@aim is not none}
      on.pointerdown={@pointer.down(event)}
      on.pointermove={@pointer.move(event)}
      on.pointerup={@pointer.up(event)}
      on.pointercancel={@pointer.cancel()}
      on.pointerleave={if not @pointer.is_pressing { @aimed_at = none }}
      on.mount={await paint_frames(element)}
    ></canvas>
  </Picture>
}
