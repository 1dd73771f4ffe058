// A market that can be played: one of the twenty, or one of your own that has been checked.
import uuid { Uuid }
import ./rules/check { Playable }
import ./rules/design { layout_code }
import ./rules/levels
import ./rules/market { Market }
import ./rules/scores { Target }

pub type Venue = level(index: Int) | own(id: Uuid, playable: Playable)

pub fn Venue.start(self) -> Market {
  match self {
    :level(index) => levels.all[index].start()
    :own(_, playable) => playable.start
  }
}

// A best in one of your own goes by its layout, so a new name keeps it and a new layout doesn't.
pub fn Venue.target(self) -> Target {
  match self {
    :level(index) => levels.all[index].target()
    :own(_, playable) => Target { name: layout_code(playable.layout), par: playable.par }
  }
}
