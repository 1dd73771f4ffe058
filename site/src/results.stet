// The card that's shown after an escape, and the list of levels with their pearls.
import icons { Icon }
import ./bests
import ./game
import ./kept_games
import ./navigation
import ./own_markets { OwnMarkets }
import ./presses { GuardedDialog }
import ./rules/attempt { pearls_for }
import ./rules/levels
import ./venue { Venue }

pub view Pearls(count: Int) {
  <span class="pearls" role="img" aria-label="{count} of 3 pearls">
    for pearl in 0..3 { <i class.won={pearl < count}></i> }
  </span>
}

pub view ScoresWarning() {
  <p class="alert warning" role="alert">
    "Your saved scores couldn’t be read, so pearls may be missing."
  </p>
}

pub view UnderWay(venue: Venue) {
  live kept_game = kept_games.game_in(venue)

  if @kept_game.is_under_way { <small class="under-way">"Under way"</small> }
}

// The card can appear under the finger that made the last move, and the browser sends that finger's
// click to whatever is there. So presses pass through it until the player has had time to see it.
const time_to_arrive = 700ms

pub view EscapeCard(on.browse) {
  var is_arriving = true
  live spare = game.move_count - game.target.par
  live is_last = game.venue == :level(levels.all.size - 1)
  live moves = game.move_count.with_noun("move", "moves")

  task arrive {
    await sleep(time_to_arrive)
    @is_arriving = false
  }

  <section class="escape" class.arriving={@is_arriving} aria-label="Escaped">
    <Pearls count={pearls_for(game.move_count, game.target.par)}/>
    <h2>
      if @is_last {
        "Out to sea at last!"
      } else if @spare == 0 {
        "A perfect escape!"
      } else {
        "Safe in the harbor!"
      }
    </h2>
    <p>
      if @spare == 0 {
        "{@moves}, and it can’t be done in fewer."
      } else {
        "{@moves}. There’s a way to do it in {game.target.par}."
      }
    </p>
    <div class="row">
      <button on.click={game.start_over()}>"Play again"</button>
      if game.venue is :level(index) and not @is_last {
        <button class="primary" autofocus on.click={navigation.play_level(index + 1)}>
          "Next market"
        </button>
      } else {
        <button class="primary" autofocus on.click={on.browse()}>"See your pearls"</button>
      }
    </div>
  </section>
}

pub view LevelList(on.close, on.build) {
  <GuardedDialog class="level-list" aria-label="Markets" on.close={on.close()}>
    <header class="dialog-top">
      <h2>"Markets"</h2>
      <button class="to-workshop" on.click={on.build()}>
        <Icon name={icons.hammer}/>"Workshop: build a market"
      </button>
      <p class="total">"{bests.total_pearls} of {3 * levels.all.size} pearls"</p>
      <button class="ghost icon" aria-label="Close" on.click={on.close()}>
        <Icon name={icons.x}/>
      </button>
    </header>
    if bests.are_scores_unreadable { <ScoresWarning/> }
    for chapter in levels.chapters key chapter.name {
      <h3>{chapter.name}</h3>
      <div class="chapter">
        for level in chapter.levels key level.name {
          index = levels.all.find(level) else continue
          is_current = navigation.screen == :game and game.venue == :level(index)
          <button
            class="plain"
            aria-current={if is_current { "true" } else { "false" }}
            autofocus={is_current}
            on.click={
              navigation.play_level(index)
              on.close()
            }
          >
            <b>"{index + 1}"</b>
            <span class="name">{level.name}</span>
            <Pearls count={bests.scores.pearls(level.target())}/>
            <UnderWay venue={:level(index)}/>
          </button>
        }
      </div>
    }
    <OwnMarkets on.close={on.close()}/>
  </GuardedDialog>
}
