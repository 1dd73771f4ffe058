// The workshop's screen.
import icons { Icon }
import ../art/draft { draw_tool }
import ../camera { Camera, Point }
import ../message { Spoken }
import ../navigation
import ../picture { InWords }
import ../sharing
import ../shelf
import ../still_canvas { StillCanvas }
import ../verdicts
import ../warnings { UnsavedWarning }
import ./bench { Tool }
import ./drafting
import ./easel { Easel }
import ./orders
import ./remarks

pub view Workshop() {
  live verdict = verdicts.of(drafting.layout)

  task check {
    restart on drafting.layout

    _ = await verdicts.work_out(copy drafting.layout)
  }

  <section class="briefing drawing-board" aria-label="Workshop">
    <h2><Icon name={icons.hammer}/>"Workshop"</h2>
    <input
      aria-label="Name"
      dir="auto"
      value={drafting.typed_name}
      on.input={drafting.type_name(value)}
      on.change={drafting.finish_name()}
    />
    <p class="finding" class.has-par={@verdict is some(:playable(_))} role="status">
      {remarks.verdict(@verdict)}
    </p>
    <Weight/>
    <UnsavedWarning entry={shelf.markets.get(drafting.id)}/>
  </section>
  <div class="stage">
    <Easel key={drafting.id}/>
    <InWords lines={remarks.describe(drafting.layout)} announcement={drafting.announcement}/>
    <p class="notice" role="status"><Spoken message={drafting.notice}/></p>
  </div>
  <section class="panel toolbench" aria-label="Tools">
    <div class="pieces">
      for tool in orders.tools key tool.label {
        <button
          class="plain"
          aria-label={tool.label}
          aria-pressed={tool.id == drafting.bench.tool}
          aria-keyshortcuts={tool.keys}
          on.click={drafting.pick_up(tool.id)}
        >
          <ToolPicture tool={tool.id}/>
          {tool.label}<kbd>{tool.keys.upper_ascii()}</kbd>
        </button>
      }
    </div>
    <p class="advice" role="status">{remarks.advice(drafting.bench.tool)}</p>
    <p class="keys">
      "The arrows move over the tiles, and Enter or Space presses one. Delete removes a piece, "
      "Escape cancels, Z undoes and Y redoes."
    </p>
    <div class="tools">
      <button class="ghost" disabled={not drafting.bench.can_undo()} on.click={drafting.act(:undo)}>
        <Icon name={icons.undo_2}/>"Undo"
      </button>
      <button class="ghost" disabled={not drafting.bench.can_redo()} on.click={drafting.act(:redo)}>
        <Icon name={icons.redo_2}/>"Redo"
      </button>
      <button
        class="ghost"
        disabled={@verdict is not some(:playable(_))}
        on.click={
          drafting.finish_name()
          if @verdict is some(:playable(playable)) {
            sharing.share(drafting.bench.design.name, playable)
          }
        }
      >
        <Icon name={icons.share_2}/>"Share"
      </button>
      <button
        class="primary"
        disabled={@verdict is not some(:playable(_))}
        on.click={navigation.play_own(drafting.id)}
      >
        <Icon name={icons.play}/>"Play"
      </button>
    </div>
  </section>
}

// The buttons still work at the ends of the range, so that they can say why they go no further.
view Weight() {
  <div class="weight" role="group" aria-label="The crab’s weight">
    <button class="icon" aria-label="Lighter crab" on.click={drafting.act(:add_to_weight(-1))}>
      <Icon name={icons.minus}/>
    </button>
    <p><small>"Crab"</small><b>{remarks.weight(drafting.layout)}</b></p>
    <button class="icon" aria-label="Heavier crab" on.click={drafting.act(:add_to_weight(1))}>
      <Icon name={icons.plus}/>
    </button>
  </div>
}

view ToolPicture(tool: Tool) {
  <StillCanvas
    aria-hidden="true"
    subject={tool}
    camera={Camera { width: 48.0, height: 48.0, tile: 40.0, origin: Point { x: 24.0, y: 24.0 } }}
    pixel_ratio={2.0}
    on.paint={draw_tool(value, tool)}
  />
}
