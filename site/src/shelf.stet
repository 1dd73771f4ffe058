// Your own markets. All that's kept for one is under keys that begin with its id, so that no save,
// in any tab, can touch another's.
import json
import storage
import uuid { Uuid }
import ./locker
import ./rules/design { Design, Name }
import ./rules/scores { Scores }

const prefix = "sideways.own."

pub fn key_of(id: Uuid, part: Str) -> Text { "{prefix}{id}.{part}" }

// No key belongs to two markets.
pub proof fn keys_are_apart(id: Uuid, other: Uuid, key: Str) {
  claim if key.starts_with(key_of(id, "")) and key.starts_with(key_of(other, "")) { id == other }
}

// `design` and `bests` are none if they can't be read. There's a best for each layout that the
// market has been escaped in.
pub data Entry { key id: Uuid, design: Design?, bests: Scores?, is_saved: Bool }

// These are in the order that they were added.
pub var markets = read_all()

live other_tabs = storage.watch(prefix, on.outside_change: @markets = read_all())

fn read_all() -> Map<Uuid, Entry> {
  ids = locker.keys(prefix)
    .filter_map(key => uuid.parse(try key[prefix.size..].strip_suffix(".market")))
  Map.of(ids.filter_map(id => read(id)), entry => (entry.id, entry))
}

fn read(id: Uuid) -> Entry? {
  key = key_of(id, "market")
  code = try locker.get(key)
  design: Design? = Design.read(code) catch _ { none }
  bests = if locker.get(key_of(id, "bests")) is some(text) {
    json.try_decode<Scores>(text)
  } else {
    some(Scores())
  }

  Entry { id, design, bests, is_saved: locker.is_saved(key) }
}

// Reads one market again, in case another tab has only just changed it.
pub fn refresh(id: Uuid) {
  if read(id) is some(entry) {
    @markets[id] = entry
  } else {
    @markets.retain((key, _) => key != id)
  }
}

pub fn design_of(id: Uuid) -> Design? { @markets.get(id)?.design }

pub fn read_afresh(id: Uuid) -> Design? {
  refresh(id)
  design_of(id)
}

pub fn add(design: Design) -> Uuid {
  id = uuid.v7_after(@markets.keys().last(), Clock.now(), Random.bytes(16))
  save(id, design)
  id
}

pub fn find_or_add(design: Design) -> Uuid {
  @markets = read_all()
  @markets.values().first_where(entry => entry.design == design)?.id else add(design)
}

pub fn save(id: Uuid, design: Design) {
  claim before locker.put(key, _) { key.starts_with(key_of(id, "")) }

  _ = locker.put(key_of(id, "market"), design.code())
  refresh(id)
}

// It starts from the latest design, so that it can't take back another tab's edit.
pub fn rename(id: Uuid, name: Name) { save(id, Design { ..(read_afresh(id) else return), name }) }

// Its bests and kept games go too.
pub fn delete(id: Uuid) {
  claim before locker.put(key, _) { key.starts_with(key_of(id, "")) }

  for key in locker.keys(key_of(id, "")) { _ = locker.put(key, none) }
  refresh(id)
}

// This returns false if the browser wouldn't save them.
pub fn save_bests(id: Uuid, bests: Scores) -> Bool {
  claim before locker.put(key, _) { key.starts_with(key_of(id, "")) }

  is_saved = locker.put(key_of(id, "bests"), json.encode(bests))
  refresh(id)
  is_saved
}
