// The browser's storage, with a stand-in for whatever it refuses to save.
import page { Storage }

// A text that the browser refused lasts until the page is closed, or another tab saves a later one
// in place of `stored`.
type Unsaved { text: Text?, stored: Text? }
var unsaved = Map<Text, Unsaved>()

// Returns false if the browser wouldn't save it.
pub fn put(key: Str, text: Str?) -> Bool {
  if Storage.set(:local, key, text) {
    _ = @unsaved.swap_remove(key)
    return true
  }

  @unsaved[key] = Unsaved { text, stored: Storage.get(:local, key) }
  false
}

pub fn get(key: Str) -> Text? {
  stored = Storage.get(:local, key)
  if @unsaved.get(key) is some(held) and held.stored == stored { held.text } else { stored }
}

pub fn is_saved(key: Str) -> Bool { get(key) == Storage.get(:local, key) }

// These are sorted.
pub fn keys(prefix: Str) -> List<Text> {
  claim every key in result { key.starts_with(prefix) }

  stored = Storage.keys(:local)
  (stored + @unsaved.keys().filter(key => not stored.has(key)))
    .filter(key => key.starts_with(prefix) and get(key) is not none)
    .sorted()
}
