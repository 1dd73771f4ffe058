// The keyboard. The help lists these same commands, so the two can't disagree.
import unicode
import widgets/shortcuts { Command }
import ./controls
import ./game
import ./rules/grid { Heading, Turn }

pub type Order = scuttle(Heading) | twist(Turn) | hook(place: Int) | undo | redo | start_over | hint

pub const listed: List<Command<Order>> = [
  Command { id: :scuttle(:left), label: "Scuttle left", keys: "left" },
  Command { id: :scuttle(:right), label: "Scuttle right", keys: "right" },
  Command { id: :scuttle(:up), label: "Scuttle up", keys: "up" },
  Command { id: :scuttle(:down), label: "Scuttle down", keys: "down" },
  Command { id: :twist(:counterclockwise), label: "Twist counterclockwise", keys: "q" },
  Command { id: :twist(:clockwise), label: "Twist clockwise", keys: "e" },
  Command { id: :hook(0), label: "Hook or unhook (2, 3… for the others)", keys: "1" },
  Command { id: :undo, label: "Undo", keys: "z" },
  Command { id: :redo, label: "Redo", keys: "y" },
  Command { id: :start_over, label: "Start over", keys: "r" },
  Command { id: :hint, label: "Hint", keys: "h" },
]

const unlisted: List<Command<Order>> = [
  Command { id: :undo, label: "Undo", keys: "mod+z" },
  Command { id: :redo, label: "Redo", keys: "mod+shift+z" },
]

const other_hooks: List<Command<Order>> = List.filled_by(8, i => Command {
  id: Order.hook(i + 1),
  label: "Hook or unhook",
  keys: "{i + 2}",
})

fn order_for(event: KeyEvent) -> Order? { pick(event, listed + unlisted + other_hooks) }

// The listener isn't told the key's place, since with Ctrl it would go by that even for a Latin
// letter such as à.
pub fn pick<T: Copy>(event: KeyEvent, commands: [Command<T>]) -> T? {
  meant = KeyEvent { ..event, key: key_meant(event), code: "" }

  // No shortcut here is a sequence, so there's nothing to remember from one key to the next.
  var listener = shortcuts.Listener()
  listener.press(meant, commands)
}

// The top row's 1 to 9, and the letters of other alphabets, go by their place on a US keyboard.
// So does punctuation in Q's place, where Greek and Hebrew keyboards have no letter.
fn key_meant(event: KeyEvent) -> Text {
  if event.code.strip_prefix("Digit") is some(digit) and digit != "0" { return digit }
  if event.code.strip_prefix("Key") is some(letter) and has_other_alphabet(event.key) {
    return letter.lower_ascii()
  }

  if event.code == "KeyQ" and is_punctuation(event.key) { "q" } else { event.key }
}

fn is_punctuation(typed: Str) -> Bool {
  for char in typed.chars {
    if unicode.is_punctuation_or_symbol(char) { return true }
  }

  false
}

// Thai and Hindi, among others, write their vowels as marks.
fn has_other_alphabet(typed: Str) -> Bool {
  for char in typed.chars {
    is_letter = unicode.is_letter(char) or unicode.mark_category(char) is not none
    if is_letter and unicode.script(char) != :latin { return true }
  }

  false
}

pub fn press(event: KeyEvent) {
  order = order_for(event) else return

  // A key that's held down would otherwise spin the crab round, at a move for each quarter.
  if event.repeat and order != :undo and order != :redo { return }
  match order {
    :scuttle(heading) => game.scuttle(heading)
    :twist(turn) => game.play(:twist(turn))
    :hook(place) => if controls.hook_moves(game.position).get(place) is some(move) {
      game.play(move)
    }
    :undo => game.take_back()
    :redo => game.put_back()
    :start_over => game.start_over()
    :hint => game.ask_for_hint()
  }
}
