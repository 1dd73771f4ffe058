// The way into the workshop, which asks what a new market should start from.
import ../message { Message, Spoken }
import ../navigation
import ../presses { GuardedDialog }
import ../rules/design { Design, name_from }
import ../rules/layout { Layout, largest_side, smallest_side }
import ../rules/levels
import ../shelf
import ./remarks

const first_name = "My market"

// A market that can be copied. `option` only tells it from the others, as a select needs.
data Original { key option: Text, label: Text, design: Design }

fn originals_of_the_twenty() -> List<Original> {
  List.filled_by(levels.all.size, index => {
    (number, level) = (index + 1, levels.all[index])
    layout = Layout.copy_of(level.start()) catch _ { panic("the twenty obey the building rules") }
    design = Design { name: level.name, layout }
    Original { option: "{number}", label: "{number}. {design.name}", design }
  })
}

fn originals_of_your_own() -> List<Original> {
  shelf.markets.values().filter_map(entry => {
    design = try entry.design
    Original { option: "{entry.id}", label: "Your market: {design.name}", design }
  })
}

pub view NewMarket(on.close) {
  var source = ""
  var width = 8
  var height = 7
  var problem = Message()
  live originals = originals_of_the_twenty() + originals_of_your_own()

  // This is none for an empty floor.
  live copied = @originals.first_where(original => original.option == @source)?.design

  // Until a name is typed, it follows the market that's being copied.
  var typed_name: Text? = none
  live name = @typed_name else @copied?.name else first_name

  fn start() {
    layout = if @copied is some(copied) {
      copy copied.layout
    } else {
      Layout.empty(@width, @height) catch fault {
        @problem.say(remarks.refusal(fault))
        return
      }
    }

    chosen = name_from(@name) else {
      @problem.say(remarks.bad_name)
      return
    }

    navigation.build(shelf.add(Design { name: chosen, layout }))
    on.close()
  }

  <GuardedDialog class="question" aria-label="A new market" on.close={on.close()}>
    <h2>"A new market"</h2>
    <form on.submit={start()}>
      <label>
        "Start from"
        <select value={edit @source}>
          <option value="">"An empty floor"</option>
          for original in @originals {
            <option value={original.option}>{original.label}</option>
          }
        </select>
      </label>
      if @copied is none {
        <div class="sides">
          <label>"Width" <select value={edit @width}><Sides/></select></label>
          <label>"Height" <select value={edit @height}><Sides/></select></label>
          <small>"In tiles, counting the wall."</small>
        </div>
      }
      <label>"Name it" <input dir="auto" value={@name} on.input={@typed_name = value}/></label>
      if @problem.text != "" {
        <p class="alert warning" role="alert"><Spoken message={@problem}/></p>
      }
      <footer>
        <button type="button" on.click={on.close()}>"Cancel"</button>
        <button class="primary">"Start building"</button>
      </footer>
    </form>
  </GuardedDialog>
}

view Sides() {
  for side in smallest_side..=largest_side { <option value="{side}">"{side}"</option> }
}
