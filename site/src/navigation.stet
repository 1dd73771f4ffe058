// Which screen is showing, and the ways from one to another.
import uuid { Uuid }
import ./game
import ./shelf
import ./workshop/drafting

pub type Screen = game | workshop

pub var screen = Screen.game

// A game that's showing already is left alone, unless it's over.
pub fn play_level(index: Int) {
  if @screen != :game or index != game.level_index or game.position.is_escaped() {
    game.open_level(index)
  }

  @screen = :game
}

pub fn build(id: Uuid) {
  drafting.open(id, shelf.design_of(id) else return)
  @screen = :workshop
}
