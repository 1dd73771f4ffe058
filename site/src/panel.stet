// The words and buttons beside the market.
import icons { Icon }
import ./bests
import ./controls
import ./game
import ./navigation
import ./rules/grid { Heading, Turn }
import ./rules/levels
import ./rules/market { Market, Move }
import ./shelf
import ./warnings { ScoresWarning, UnsavedWarning }
import ./words

pub view Briefing() {
  live best = bests.scores_for(game.venue)?.best(game.target)

  <section class="briefing">
    <h2>
      match game.venue {
        :level(index) => {
          <span class="level-number">"{index + 1}"</span>
          <span class="title">{levels.all[index].name}</span>
        }
        :own(id, _) => {
          <Icon name={icons.hammer}/>
          <bdi class="title">{shelf.design_of(id)?.name else "Your market"}</bdi>
        }
      }
    </h2>
    <dl class="tally">
      <div class.over={game.move_count > game.target.par}>
        <dt>"Moves"</dt><dd>"{game.move_count}"</dd>
      </div>
      <div><dt>"Par"</dt><dd>"{game.target.par}"</dd></div>
      <div>
        <dt>"Your best"</dt>
        <dd>
          if @best is some(best) { "{best}" } else { "–" }
        </dd>
      </div>
    </dl>
    <p class="note">
      match game.venue {
        :level(index) => "{levels.all[index].note}"
        :own(id, _) => {
          "This is one of your markets, so its pearls don’t count toward the total. "
          <button class="link" on.click={navigation.build(id)}>"Edit it"</button>
        }
      }
    </p>
    if bests.scores_for(game.venue) is none { <ScoresWarning/> }
    if game.venue is :own(id, _) { <UnsavedWarning entry={shelf.markets.get(id)}/> }
  </section>
}

pub view Panel() {
  <section class="panel" aria-label="Controls">
    <Scales market={game.position}/>
    <Moves market={game.position}/>
    <Legend/>
    <div class="tools">
      <button class="ghost" disabled={not game.can_undo} on.click={game.take_back()}>
        <Icon name={icons.undo_2}/>"Undo"
      </button>
      <button class="ghost" disabled={not game.can_redo} on.click={game.put_back()}>
        <Icon name={icons.redo_2}/>"Redo"
      </button>
      <button class="ghost" disabled={game.move_count == 0} on.click={game.start_over()}>
        <Icon name={icons.refresh_cw}/>"Start over"
      </button>
      <button
        class="ghost"
        disabled={game.position.is_escaped()}
        aria-busy={game.ask_for_hint.running}
        on.click={game.ask_for_hint()}
      >
        <Icon name={icons.lightbulb}/>"Hint"
      </button>
    </div>
  </section>
}

// A fishmonger's balance, with the crab in one pan and whatever it holds in the other.
view Scales(market: Market) {
  live grip = market.grip()

  <div
    class="scales"
    class.heavier={@grip?.is_heavier == true}
    class.lighter={@grip?.is_heavier == false}
  >
    <div class="beam"></div>
    <p class="pan own"><b>{words.crab_weight(market)}</b><small>"you"</small></p>
    <p class="pan load">
      if @grip is some(grip) {
        <b>"{grip.pounds} lb"</b><small>{words.bundle_name(market, grip)}</small>
      } else {
        <b>"–"</b><small>"nothing"</small>
      }
    </p>
    <p class="scales-caption">{words.scales_caption(market)}</p>
  </div>
}

view Moves(market: Market) {
  live is_over = market.is_escaped()

  <div class="moves">
    for i, heading in controls.sideways_headings(market) key i {
      <button
        aria-label="Scuttle {heading.name}"
        disabled={@is_over}
        on.click={game.scuttle(heading)}
      >
        <Icon
          name={match heading {
            :left => icons.arrow_left
            :right => icons.arrow_right
            :up => icons.arrow_up
            :down => icons.arrow_down
          }}
        />
        <small>"Scuttle"</small>
      </button>
    }
    for turn in Turn.all {
      <button
        class="twist"
        aria-label="Twist {turn.name}"
        disabled={@is_over or market.grip() is none}
        on.click={game.play(:twist(turn))}
        on.pointerenter={game.consider(Move.twist(turn))}
        on.pointerleave={game.consider(none)}
      >
        <Icon name={if turn == :clockwise { icons.rotate_cw } else { icons.rotate_ccw }}/>
        <small>
          "Twist "
          <kbd>
            if turn == :clockwise { "E" } else { "Q" }
          </kbd>
        </small>
      </button>
    }
  </div>
  <div class="hooks">
    for i, move in controls.hook_moves(market) key i {
      <button
        aria-label={words.instruction(market, move)}
        on.click={game.play(move)}
        on.pointerenter={game.consider(move)}
        on.pointerleave={game.consider(none)}
      >
        <Icon name={icons.link_2}/>{words.instruction(market, move)}<kbd>"{i + 1}"</kbd>
      </button>
    }
  </div>
}

// A key to the marks on the floor.
view Legend() {
  <ul class="legend" aria-label="Key to the market">
    <li><i class="cover"></i>"Blue awnings are cover. Only stop under cover."</li>
    <li><i class="roof"></i>"Purple trays and parasols are cover too."</li>
    <li>
      <i class="stop"><Icon name={icons.chevron_right}/></i>"Press to scuttle there, in one move."
    </li>
    <li><i class="turn"><Icon name={icons.rotate_cw}/></i>"Press to twist a quarter turn."</li>
    <li><i class="join"><Icon name={icons.plus}/></i>"Press to hook two things together."</li>
  </ul>
}
