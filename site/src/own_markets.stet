// The part of the list that has your own markets.
import ./navigation
import ./results { Pearls, UnderWay }
import ./rules/design { Design }
import ./shelf { Entry }
import ./venue { Venue }
import ./verdicts
import ./workshop/remarks

pub view OwnMarkets(on.close) {
  live layouts = shelf.markets.values().filter_map(entry => entry.design?.layout)

  task check {
    restart on @layouts

    await verdicts.work_out_all(copy @layouts)
  }

  <h3>"Your markets"</h3>
  if shelf.markets.is_empty() { <p class="muted">"You haven’t built any yet."</p> }
  <ul class="own-markets" tabindex="-1">
    for entry in shelf.markets.values() {
      if entry.design is some(design) {
        <Row entry={entry} design={design} on.close={on.close()}/>
      }
    }
  </ul>
}

view Row(entry: Entry, design: Design, on.close) {
  live verdict = verdicts.of(design.layout)
  live is_current = navigation.own_id == entry.id

  <li aria-current={if @is_current { "true" } else { "false" }}>
    <div class="about">
      <bdi class="name">{design.name}</bdi>
      <p>
        if @verdict is some(:playable(playable)) {
          venue = Venue.own(entry.id, playable)
          <Pearls count={entry.bests?.pearls(venue.target()) else 0}/>
          <UnderWay key={design.layout} venue={venue}/>
        }
        <span class="state">{remarks.verdict(@verdict)}</span>
      </p>
    </div>
    <div class="row">
      // Play needn't wait for the check, since the market is checked before it opens.
      <button
        aria-label="Play {design.name}"
        disabled={@verdict is not (none | some(:playable(_)))}
        on.click={
          navigation.play_own(entry.id)
          on.close()
        }
      >
        "Play"
      </button>
      <button
        class="ghost"
        aria-label="Edit {design.name}"
        autofocus={@is_current}
        on.click={
          navigation.build(entry.id)
          on.close()
        }
      >
        "Edit"
      </button>
    </div>
  </li>
}
