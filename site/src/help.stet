// The rules and the keys, for the player.
import icons { Icon }
import widgets/dialog
import widgets/shortcuts
import ./commands

pub view Help(on.close) {
  <dialog.Dialog aria-label="How to play" on.close={on.close()}>
    <header class="dialog-top">
      <h2>"How to play"</h2>
      <button class="ghost icon" aria-label="Close" on.click={on.close()}>
        <Icon name={icons.x}/>
      </button>
    </header>
    <p>"You’ve slipped out of your basket. Get to the harbor steps in as few moves as you can."</p>
    <div class="help">
      <div>
        <h3>"Scuttle"</h3>
        <p>
          "You only walk sideways. A dash of any length is one move, and it has to end under an "
          "awning, a tray or a parasol, or on the steps."
        </p>
        <h3>"Twist"</h3>
        <p>
          "You pinch whatever is in front of you, apart from a counter. A twist turns the lighter "
          "side a quarter of the way round the heavier, and swinging round something is the only "
          "way to face a new direction. The whole sweep has to be clear, though you yourself fit "
          "under trays and parasols, and over hoses. Your weight always ends in a half, so there’s "
          "never a tie."
        </p>
        <h3>"Hook"</h3>
        <p>
          "It takes a move to hook what you hold to anything beside it, or to unhook it. Things "
          "that are hooked together are weighed together, and swing together. Each one’s tag gives "
          "its weight in pounds."
        </p>
        <h3>"Sardines"</h3>
        <p>"You eat each one that you cross, and it adds two pounds."</p>
        <h3>"Pearls"</h3>
        <p>"Par is the fewest moves possible, and earns three. Undo is free."</p>
      </div>
      <div>
        <h3>"Press the marks on the floor, or use keys"</h3>
        <shortcuts.Sheet commands={commands.listed}/>
      </div>
    </div>
  </dialog.Dialog>
}
