// The keyboard. The help lists these same commands, so the two can't disagree.
import widgets/shortcuts { Command }
import ./controls
import ./game
import ./rules/grid { Heading, Turn }

pub type Order = scuttle(Heading) | twist(Turn) | hook(place: Int) | undo | redo | start_over | hint

pub const listed: List<Command<Order>> = [
  Command { id: :scuttle(:left), label: "Scuttle left", keys: "left" },
  Command { id: :scuttle(:right), label: "Scuttle right", keys: "right" },
  Command { id: :scuttle(:up), label: "Scuttle up", keys: "up" },
  Command { id: :scuttle(:down), label: "Scuttle down", keys: "down" },
  Command { id: :twist(:counterclockwise), label: "Twist counterclockwise", keys: "q" },
  Command { id: :twist(:clockwise), label: "Twist clockwise", keys: "e" },
  Command { id: :hook(0), label: "Hook or unhook (2, 3… for the others)", keys: "1" },
  Command { id: :undo, label: "Undo", keys: "z" },
  Command { id: :redo, label: "Redo", keys: "y" },
  Command { id: :start_over, label: "Start over", keys: "r" },
  Command { id: :hint, label: "Hint", keys: "h" },
]

const unlisted: List<Command<Order>> = [
  Command { id: :undo, label: "Undo", keys: "mod+z" },
  Command { id: :redo, label: "Redo", keys: "mod+shift+z" },
]

const other_hooks: List<Command<Order>> = List.filled_by(8, i => Command {
  id: Order.hook(i + 1),
  label: "Hook or unhook",
  keys: "{i + 2}",
})

var listener = shortcuts.Listener()

fn order_for(event: KeyEvent) -> Order? { @listener.press(event, listed + unlisted + other_hooks) }

pub fn press(event: KeyEvent) {
  order = order_for(event) else return

  // A key that's held down would otherwise spin the crab round, at a move for each quarter.
  if event.repeat and order != :undo and order != :redo { return }
  match order {
    :scuttle(heading) => game.scuttle(heading)
    :twist(turn) => game.play(:twist(turn))
    :hook(place) => if controls.hook_moves(game.position).get(place) is some(move) {
      game.play(move)
    }
    :undo => game.take_back()
    :redo => game.put_back()
    :start_over => game.start_over()
    :hint => game.ask_for_hint()
  }
}
