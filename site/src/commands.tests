// A test's tab only has a US keyboard, so these hand their key events straight to `press`.
import page { Storage, StorageArea }
import ui_model
import ./rules/grid { Cell }
import ./sound { SilentSpeaker }
import ./speaker { Speaker }

type NoStorage {}

NoStorage is Storage {
  forward keys, get_file, set_file, files

  fn get(self, _area: StorageArea, _key: Str) -> Text? { none }
  fn set(self, _area: StorageArea, _key: Str, _value: Str?) -> Bool { true }
  fn set_if_unchanged(self, _area: StorageArea, _key: Str, _old: Str?, _value: Str) -> Bool { true }
}

with Speaker = SilentSpeaker {}, Storage = NoStorage {}

fn strike(code: Str, key: Str) { press(KeyEvent { code, key }) }

test "Russian and French keyboards hook, twist and undo" {
  ui_model.run(() => {
    game.open_level(5)
    for _ in 0..2 { strike("ArrowRight", "ArrowRight") }
    strike("Digit1", "&")
    expect game.position.hooks.size == 1 and game.move_count == 2
    strike("KeyQ", "й")
    expect game.position.crab.cell == Cell { x: 5, y: 2 } and game.move_count == 3
    strike("KeyZ", "я")
    expect game.position.crab.cell == Cell { x: 4, y: 3 } and game.move_count == 2
    strike("KeyQ", "a")
    expect game.move_count == 2 and game.notice == ""
    strike("KeyA", "q")
    expect game.position.crab.cell == Cell { x: 5, y: 2 } and game.move_count == 3
  })
}
