// The part of the list that has your own markets.
import uuid { Uuid }
import widgets/dialog
import ./badges { Pearls, UnderWay }
import ./message { Message, Spoken }
import ./navigation
import ./rules/design { Design, name_from }
import ./sharing
import ./shelf { Entry }
import ./venue { Venue }
import ./verdicts
import ./warnings { UnsavedWarning }
import ./workshop/remarks

pub view OwnMarkets(on.close) {
  live layouts = shelf.markets.values().filter_map(entry => entry.design?.layout)

  task check {
    restart on @layouts

    await verdicts.work_out_all(copy @layouts)
  }

  <h3>"Your markets"</h3>
  if shelf.markets.is_empty() { <p class="muted">"You haven’t built any yet."</p> }
  <ul class="own-markets" tabindex="-1">
    for entry in shelf.markets.values() {
      if entry.design is some(design) {
        <Row entry={entry} design={design} on.close={on.close()}/>
      } else {
        <li>
          <p class="about alert warning" role="alert">"One of your markets can’t be read."</p>
          <Delete id={entry.id} name="the unreadable market"/>
        </li>
      }
    }
  </ul>
}

view Row(entry: Entry, design: Design, on.close) {
  var is_renaming = false
  live verdict = verdicts.of(design.layout)
  live is_current = navigation.own_id == entry.id

  <li aria-current={if @is_current { "true" } else { "false" }}>
    <div class="about">
      <bdi class="name">{design.name}</bdi>
      <p>
        if @verdict is some(:playable(playable)) {
          venue = Venue.own(entry.id, playable)
          <Pearls count={entry.bests?.pearls(venue.target()) else 0}/>
          <UnderWay key={design.layout} venue={venue}/>
        }
        <span class="state">{remarks.verdict(@verdict)}</span>
      </p>
    </div>
    <div class="row">
      // Play needn't wait for the check, since the market is checked before it opens.
      <button
        aria-label="Play {design.name}"
        disabled={@verdict is not (none | some(:playable(_)))}
        on.click={
          navigation.play_own(entry.id)
          on.close()
        }
      >
        "Play"
      </button>
      <button
        class="ghost"
        aria-label="Edit {design.name}"
        autofocus={@is_current}
        on.click={
          navigation.build(entry.id)
          on.close()
        }
      >
        "Edit"
      </button>
      <button class="ghost" aria-label="Rename {design.name}" on.click={@is_renaming = true}>
        "Rename"
      </button>
      <button
        class="ghost"
        aria-label="Share {design.name}"
        disabled={@verdict is not some(:playable(_))}
        on.click={if @verdict is some(:playable(playable)) { sharing.share(design.name, playable) }}
      >
        "Share"
      </button>
      <Delete id={entry.id} name={design.name}/>
    </div>
    <UnsavedWarning entry={entry}/>
    if entry.bests is none {
      <p class="alert warning" role="alert">"Your best here couldn’t be read."</p>
    }
    if @is_renaming {
      <Rename id={entry.id} name={design.name} on.close={@is_renaming = false}/>
    }
  </li>
}

view Rename(id: Uuid, name: Str, on.close) {
  var typed: Text = name
  var problem = Message()

  fn rename() {
    chosen = name_from(@typed) else return @problem.say(remarks.bad_name)
    shelf.rename(id, chosen)
    on.close()
  }

  <dialog.Dialog class="question" aria-label="Rename the market" on.close={on.close()}>
    <h2>"Rename the market"</h2>
    <form on.submit={rename()}>
      <label>"New name" <input dir="auto" value={edit @typed}/></label>
      if @problem.text != "" {
        <p class="alert warning" role="alert"><Spoken message={@problem}/></p>
      }
      <footer>
        <button type="button" on.click={on.close()}>"Cancel"</button>
        <button class="primary">"Rename"</button>
      </footer>
    </form>
  </dialog.Dialog>
}

view Delete(id: Uuid, name: Str) {
  <button class="ghost" aria-label="Delete {name}" on.click={ask_to_delete(id, name)}>
    "Delete"
  </button>
}

action ask_to_delete(id: Uuid, name: Text) {
  skip if running

  detail = "Its best and its kept game go with it. This can’t be undone."
  if await dialog.confirm(
    "Delete {name}?",
    detail: detail,
    accept: "Delete it",
    is_destructive: true,
  ) {
    shelf.delete(id)
  }
}
