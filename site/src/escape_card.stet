// The card that's shown after an escape.
import ./badges { Pearls }
import ./game
import ./navigation
import ./rules/attempt { pearls_for }
import ./rules/levels

// The card can appear under the finger that made the last move, and the browser sends that finger's
// click to whatever is there. So presses pass through it until the player has had time to see it.
const time_to_arrive = 700ms

pub view EscapeCard(on.browse) {
  var is_arriving = true
  live spare = game.move_count - game.target.par
  live is_last = game.venue == :level(levels.all.size - 1)
  live moves = game.move_count.with_noun("move", "moves")

  task arrive {
    await sleep(time_to_arrive)
    @is_arriving = false
  }

  <section class="escape" class.arriving={@is_arriving} aria-label="Escaped">
    <Pearls count={pearls_for(game.move_count, game.target.par)}/>
    <h2>
      if @is_last {
        "Out to sea at last!"
      } else if @spare == 0 {
        "A perfect escape!"
      } else {
        "Safe in the harbor!"
      }
    </h2>
    <p>
      if @spare == 0 {
        "{@moves}, and it can’t be done in fewer."
      } else {
        "{@moves}. There’s a way to do it in {game.target.par}."
      }
    </p>
    <div class="row">
      <button on.click={game.start_over()}>"Play again"</button>
      if game.venue is :level(index) and not @is_last {
        <button class="primary" autofocus on.click={navigation.play_level(index + 1)}>
          "Next market"
        </button>
      } else {
        <button class="primary" autofocus on.click={on.browse()}>"See your pearls"</button>
      }
    </div>
  </section>
}
