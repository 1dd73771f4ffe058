import ./board { Board }
import ./commands
import ./game
import ./panel { Briefing, Panel }

view Page() {
  <main class="game light" on.keydown={commands.press(event)}>
    <header class="masthead"><h1>"Sideways " <span>"Through the Market"</span></h1></header>
    <Briefing/>
    <div class="stage">
      <Board/>
      <p class="notice" role="status">{game.notice}</p>
    </div>
    <Panel/>
  </main>
}
