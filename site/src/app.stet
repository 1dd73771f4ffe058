// A puzzle in which a crab, which can only walk sideways, twists its way out of a fish market.
import icons { Icon }
import router
import widgets/dialog
import widgets/tooltips
import ./bests
import ./board { Board }
import ./commands
import ./escape_card { EscapeCard }
import ./game
import ./help { Help }
import ./kept_games
import ./level_list { LevelList }
import ./locker
import ./message { Message, Spoken }
import ./narration
import ./navigation
import ./panel { Briefing, Panel }
import ./picture { InWords }
import ./presses
import ./rules/scores { Scores }
import ./sharing { ShareDialog }
import ./shelf
import ./sound
import ./speaker { Speaker, WebAudio }
import ./workshop/new_market { NewMarket }
import ./workshop/orders
import ./workshop/workshop { Workshop }

with Speaker = WebAudio {}

// No handler has another way to record a score, so each is of an attempt that reached the steps.
claim never uses Scores.record except [bests.record_escape]

// Each of these claims that it only writes under its own market's keys.
claim never uses locker.put except [
  shelf.save,
  shelf.save_bests,
  shelf.delete,
  kept_games.keep_game,
]

// A market is only deleted once you've said yes.
claim before shelf.delete(_) { dialog.confirm returned true }

// Every note goes through the one function that knows whether the sound is off.
claim never uses Speaker.play except [sound.play]

type Popup = level_list | help | new_market

var popup: Popup? = none

task follow_links {
  restart on router.fragment()

  if router.fragment() == "" { return }
  @popup = none
  sharing.close()
  navigation.open_link(router.fragment())
}

fn press(event: KeyEvent) {
  match navigation.screen {
    :game => commands.press(event)
    :checking => {}
    :workshop => orders.press(event)
  }
}

view Page() {
  <main
    class="game light"
    on.keydown={press(event)}
    on.pointerdown={presses.note_down(event)}
    on.pointerup={presses.note_up(event)}
    on.mount={presses.stop_unmeant()}
  >
    <Masthead/>
    match navigation.screen {
      :game => <Game/>
      :checking => <div class="stage checking"><p role="status">"Checking the market…"</p></div>
      :workshop => <Workshop/>
    }
    match @popup {
      some(:level_list) => <LevelList on.close={@popup = none} on.build={@popup = :new_market}/>
      some(:new_market) => <NewMarket on.close={@popup = none}/>
      some(:help) => <Help on.close={@popup = none}/>
      none => {}
    }
    if navigation.problem.text != "" { <Problem message={navigation.problem}/> }
    <ShareDialog/>
    <dialog.ConfirmDialog/>
    <tooltips.Tooltips/>
  </main>
}

view Game() {
  <Briefing/>
  <div class="stage">
    <Board/>
    <InWords lines={narration.describe(game.position)} announcement={game.announcement}/>
    <p class="notice" role="status"><Spoken message={game.notice}/></p>
    if game.position.is_escaped() { <EscapeCard on.browse={@popup = :level_list}/> }
  </div>
  <Panel/>
}

view Problem(message: Message) {
  <dialog.AlertDialog
    class="question"
    aria-label="That market can’t be opened"
    on.close={navigation.dismiss_problem()}
  >
    <h2>"That market can’t be opened"</h2>
    <p role="alert"><Spoken message={message}/></p>
    <button class="primary" on.click={navigation.dismiss_problem()}>"Close"</button>
  </dialog.AlertDialog>
}

view Masthead() {
  live sound_label = if sound.is_muted { "Turn sound on" } else { "Turn sound off" }

  <header class="masthead">
    <h1>"Sideways " <span>"Through the Market"</span></h1>
    <button
      class="ghost icon"
      aria-label={@sound_label}
      data-tip={@sound_label}
      on.click={sound.toggle()}
    >
      <Icon name={if sound.is_muted { icons.volume_x } else { icons.volume_2 }}/>
    </button>
    <button
      class="ghost icon"
      aria-label="How to play"
      data-tip="How to play"
      on.click={@popup = :help}
    >
      <Icon name={icons.circle_question_mark}/>
    </button>
    <button
      class="ghost icon"
      aria-label="Markets"
      data-tip="Choose a market"
      on.click={@popup = :level_list}
    >
      <Icon name={icons.layout_grid}/>
    </button>
  </header>
}
