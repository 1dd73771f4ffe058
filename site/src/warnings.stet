// The warnings about storage that more than one screen shows.
import ./shelf { Entry }

pub view ScoresWarning() {
  <p class="alert warning" role="alert">
    "Your saved scores couldn’t be read, so pearls may be missing."
  </p>
}

// It shows nothing while the market is saved.
pub view UnsavedWarning(entry: read Entry?) {
  if entry?.is_saved == false {
    <p class="alert warning" role="alert">
      "This market couldn’t be saved, and only lasts until the page is closed."
    </p>
  }
}
