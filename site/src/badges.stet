// The small marks that say how you're doing in a market.
import ./kept_games
import ./venue { Venue }

pub view Pearls(count: Int) {
  <span class="pearls" role="img" aria-label="{count} of 3 pearls">
    for pearl in 0..3 { <i class.won={pearl < count}></i> }
  </span>
}

pub view UnderWay(venue: Venue) {
  live kept_game = kept_games.game_in(venue)

  if @kept_game.is_under_way { <small class="under-way">"Under way"</small> }
}
