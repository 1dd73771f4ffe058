import icons { Icon }
import widgets/tooltips
import ./board { Board }
import ./commands
import ./game
import ./panel { Briefing, Panel }
import ./results { EscapeCard, LevelList }

view Page() {
  var is_browsing = false

  <main class="game light" on.keydown={commands.press(event)}>
    <header class="masthead">
      <h1>"Sideways " <span>"Through the Market"</span></h1>
      <button
        class="ghost icon"
        aria-label="Markets"
        data-tip="Choose a market"
        on.click={@is_browsing = true}
      >
        <Icon name={icons.layout_grid}/>
      </button>
    </header>
    <Briefing/>
    <div class="stage">
      <Board/>
      <p class="notice" role="status">{game.notice}</p>
      if game.position.is_escaped() { <EscapeCard on.browse={@is_browsing = true}/> }
    </div>
    <Panel/>
    if @is_browsing { <LevelList on.close={@is_browsing = false}/> }
    <tooltips.Tooltips/>
  </main>
}
