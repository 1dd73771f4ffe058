// The list of markets: the twenty with their pearls, and then your own.
import icons { Icon }
import ./badges { Pearls, UnderWay }
import ./bests
import ./game
import ./navigation
import ./own_markets { OwnMarkets }
import ./presses { GuardedDialog }
import ./rules/levels
import ./warnings { ScoresWarning }

pub view LevelList(on.close, on.build) {
  <GuardedDialog class="level-list" aria-label="Markets" on.close={on.close()}>
    <header class="dialog-top">
      <h2>"Markets"</h2>
      <button class="to-workshop" on.click={on.build()}>
        <Icon name={icons.hammer}/>"Workshop: build a market"
      </button>
      <p class="total">"{bests.total_pearls} of {3 * levels.all.size} pearls"</p>
      <button class="ghost icon" aria-label="Close" on.click={on.close()}>
        <Icon name={icons.x}/>
      </button>
    </header>
    if bests.are_scores_unreadable { <ScoresWarning/> }
    for chapter in levels.chapters key chapter.name {
      <h3>{chapter.name}</h3>
      <div class="chapter">
        for level in chapter.levels key level.name {
          index = levels.all.find(level) else continue
          is_current = navigation.screen == :game and game.venue == :level(index)
          <button
            class="plain"
            aria-current={if is_current { "true" } else { "false" }}
            autofocus={is_current}
            on.click={
              navigation.play_level(index)
              on.close()
            }
          >
            <b>"{index + 1}"</b>
            <span class="name">{level.name}</span>
            <Pearls count={bests.scores.pearls(level.target())}/>
            <UnderWay venue={:level(index)}/>
          </button>
        }
      </div>
    }
    <OwnMarkets on.close={on.close()}/>
  </GuardedDialog>
}
