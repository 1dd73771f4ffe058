// The way into the workshop, which asks what a new market should start from.
import ../message { Message, Spoken }
import ../navigation
import ../presses { GuardedDialog }
import ../rules/design { Design, name_from }
import ../rules/layout { Layout, largest_side, smallest_side }
import ../rules/levels
import ../shelf
import ./remarks

const first_name = "My market"

// The markets that can be copied, each under the value of its option.
fn copyable() -> Map<Text, Design> {
  var found = Map<Text, Design>()
  for index, level in levels.all {
    layout = Layout.copy_of(level.start()) catch _ { panic("the twenty obey the building rules") }
    found["{index + 1}"] = Design { name: level.name, layout }
  }

  for id, entry in shelf.markets { found["{id}"] = entry.design else continue }
  found
}

pub view NewMarket(on.close) {
  var source = ""
  var width = 8
  var height = 7
  var problem = Message()
  live sources = copyable()

  // Until a name is typed, it follows the market that's being copied.
  var typed_name: Text? = none
  live name = @typed_name else @sources.get(@source)?.name else first_name

  fn start() {
    layout = if @sources.get(@source) is some(copied) {
      copy copied.layout
    } else {
      Layout.empty(@width, @height) catch fault {
        @problem.say(remarks.refusal(fault))
        return
      }
    }

    chosen = name_from(@name) else {
      @problem.say(remarks.bad_name)
      return
    }

    navigation.build(shelf.add(Design { name: chosen, layout }))
    on.close()
  }

  <GuardedDialog class="question" aria-label="A new market" on.close={on.close()}>
    <h2>"A new market"</h2>
    <form on.submit={start()}>
      <label>
        "Start from"
        <select value={edit @source}>
          <option value="">"An empty floor"</option>
          for key, design in @sources {
            <option value={key}>
              if key.to_int() is none {
                "Your market: {design.name}"
              } else {
                "{key}. {design.name}"
              }
            </option>
          }
        </select>
      </label>
      if not @sources.has(@source) {
        <div class="sides">
          <label>"Width" <select value={edit @width}><Sides/></select></label>
          <label>"Height" <select value={edit @height}><Sides/></select></label>
          <small>"In tiles, counting the wall."</small>
        </div>
      }
      <label>"Name it" <input dir="auto" value={@name} on.input={@typed_name = value}/></label>
      if @problem.text != "" {
        <p class="alert warning" role="alert"><Spoken message={@problem}/></p>
      }
      <footer>
        <button type="button" on.click={on.close()}>"Cancel"</button>
        <button class="primary">"Start building"</button>
      </footer>
    </form>
  </GuardedDialog>
}

view Sides() {
  for side in smallest_side..=largest_side { <option value="{side}">"{side}"</option> }
}
