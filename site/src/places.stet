// Where a tab is, as the browser remembers it. Each tab has its own place, which a reload comes
// back to. A new tab starts at the one that was chosen last, in any tab.
import storage
import uuid { Uuid }
import ./rules/levels

pub type Place = level(index: Int) | playing(Uuid) | building(Uuid)

live this_tab_slot = storage.slot("sideways.place", Text(""), area: :session)

// This key is from when a place could only be one of the twenty. Players' browsers still have it.
live new_tabs_slot = storage.slot("sideways.level", Text(""))

// Where this tab opens as the page loads.
pub fn starting_place() -> Place { place_from(@this_tab_slot.found else @new_tabs_slot.value) }

pub fn remember_for_this_tab(place: Place) {
  text = text_of(place)
  if text != @this_tab_slot.value { @this_tab_slot.set(text) }
}

// New tabs will start at the place that this tab remembers.
pub fn pass_on_to_new_tabs() {
  if @this_tab_slot.found is some(text) and text != @new_tabs_slot.value {
    @new_tabs_slot.set(text)
  }
}

fn text_of(place: Place) -> Text {
  match place {
    :level(index) => levels.all[index].name
    :playing(id) => "playing:{id}"
    :building(id) => "building:{id}"
  }
}

// Text that names no place stands for the first market.
fn place_from(text: Str) -> Place {
  match (text.cut(':').0, uuid.parse(text.cut(':').1 else "")) {
    ("playing", some(id)) => :playing(id)
    ("building", some(id)) => :building(id)
    else => :level(levels.all.find_where(level => level.name == text) else 0)
  }
}
