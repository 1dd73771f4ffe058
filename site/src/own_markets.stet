// The part of the list that has your own markets.
import ./navigation
import ./shelf { Entry }

pub view OwnMarkets(on.close) {
  <h3>"Your markets"</h3>
  if shelf.markets.is_empty() { <p class="muted">"You haven’t built any yet."</p> }
  <ul class="own-markets" tabindex="-1">
    for entry in shelf.markets.values() { <Row entry={entry} on.close={on.close()}/> }
  </ul>
}

view Row(entry: Entry, on.close) {
  design = entry.design else return

  <li>
    <bdi class="name">{design.name}</bdi>
    <button
      aria-label="Edit {design.name}"
      on.click={
        navigation.build(entry.id)
        on.close()
      }
    >
      "Edit"
    </button>
  </li>
}
