// The workshop's tools and keys.
import widgets/shortcuts { Command }
import ../commands
import ../rules/grid { Heading }
import ./bench { Tool }
import ./drafting

pub const tools: List<Command<Tool>> = [
  Command { id: :lay(:awning), label: "Awning", keys: "a" },
  Command { id: :lay(:counter), label: "Counter", keys: "n" },
  Command { id: :lay(:sardine), label: "Sardine", keys: "f" },
  Command { id: :crab, label: "Crab", keys: "c" },
  Command { id: :steps, label: "Steps", keys: "s" },
  Command { id: :hook, label: "Hook", keys: "k" },
  Command { id: :remove, label: "Remove", keys: "x" },
  Command { id: :add(:bucket), label: "Bucket", keys: "u" },
  Command { id: :add(:crate), label: "Crate", keys: "r" },
  Command { id: :add(:barrel), label: "Barrel", keys: "b" },
  Command { id: :add(:parasol), label: "Parasol", keys: "p" },
  Command { id: :add(:tray), label: "Tray", keys: "t" },
  Command { id: :add(:hose), label: "Hose", keys: "h" },
]

pub type Order = step(Heading) | remove | cancel | undo | redo

const others: List<Command<Order>> = [
  Command { id: :step(:left), label: "Move left", keys: "left" },
  Command { id: :step(:right), label: "Move right", keys: "right" },
  Command { id: :step(:up), label: "Move up", keys: "up" },
  Command { id: :step(:down), label: "Move down", keys: "down" },
  Command { id: :remove, label: "Remove", keys: "delete" },
  Command { id: :remove, label: "Remove", keys: "backspace" },
  Command { id: :cancel, label: "Cancel", keys: "escape" },
  Command { id: :undo, label: "Undo", keys: "z" },
  Command { id: :undo, label: "Undo", keys: "mod+z" },
  Command { id: :redo, label: "Redo", keys: "y" },
  Command { id: :redo, label: "Redo", keys: "mod+shift+z" },
]

// A tool's key or an arrow takes the focus to the picture, where Enter and Space place a piece.
pub fn press(event: KeyEvent) {
  if commands.pick(event, tools) is some(tool) {
    drafting.pick_up(tool)
    return Window.focus("draft")
  }

  match commands.pick(event, others) else return {
    :step(heading) => {
      drafting.step_cursor(heading)
      Window.focus("draft")
    }
    :remove => if not event.repeat { drafting.act(:remove) }
    :cancel => drafting.cancel()
    :undo => drafting.act(:undo)
    :redo => drafting.act(:redo)
  }
}
