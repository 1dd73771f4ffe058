// The canvas that the game is played on.
import browser
import ./art/scene { Scene, draw_scene }
import ./camera { Point }
import ./controls
import ./game
import ./picture { Picture }
import ./presses
import ./words

live site = game.position.floor.site()
live view_of_market = picture.camera_on(@site)

// A move is shown while the pointer is over it, and made when the pointer is let go. So a finger
// can look before it leaps, and the crab can be dragged to where it should go.
var pointer: Point? = none
var pressing_id: Int? = none

live handles = controls.handles(game.position)

live aim = if @pointer is some(point) {
  controls.move_at(game.position, point)
} else {
  game.considered
}

fn follow(event: PointerEvent) {
  if @pressing_id is none or @pressing_id == event.id {
    @pointer = @view_of_market.point_at(event.x, event.y)
  }
}

fn press(event: PointerEvent) {
  if event.button != 0 or not presses.is_meant(event) { return }
  @pressing_id = event.id
  follow(event)
}

fn release(event: PointerEvent) {
  if @pressing_id != event.id { return }
  game.press_at(@view_of_market.point_at(event.x, event.y))
  let_go()
}

fn let_go() {
  @pressing_id = none
  @pointer = none
}

fn paint_frames(canvas: HTMLCanvasElement) {
  var last_frame = await Window.next_frame()
  loop {
    now = await Window.next_frame()
    game.pass_time((now - last_frame) / 1000.0)
    last_frame = now

    // The moves are still shown, but the waves and the gulls hold still for those who ask.
    seconds = if Window.matches_media("(prefers-reduced-motion: reduce)") {
      0.0
    } else {
      now / 1000.0
    }

    pen = picture.pen_on(canvas, @view_of_market) else return
    draw_scene(pen, Scene {
      market: game.position,
      last_motion: game.last_motion,
      handles: @handles,
      aim: @aim,
      hint: game.hint,
      seconds,
    })
  }
}

pub view Board() {
  task drop_a_pinched_drag {
    run while presses.is_pinch

    let_go()
  }

  <Picture site={@site}>
    <canvas
      id="scene"
      role="img"
      aria-label={words.position(game.position)}
      class.aiming={@aim is not none}
      on.pointerdown={press(event)}
      on.pointermove={follow(event)}
      on.pointerup={release(event)}
      on.pointercancel={let_go()}
      on.pointerleave={if @pressing_id is none { let_go() }}
      on.mount={await paint_frames(element)}
    ></canvas>
  </Picture>
}
