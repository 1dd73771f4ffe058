// A named layout, and the code that stands for it in a link or in the browser's storage.
import bytes { Bytes }
import codec
import crc
import unicode
import ./clutter { Hook, Thing }
import ./grid { Cell }
import ./layout { Fault, Layout }
import ./plan { Ground, Perch, Plan }

pub const longest_name = 30

// A letter can have any number of accents, and still be one character. Thirty of the longest emoji
// take about half of this.
const most_name_bytes = 2000

pub type Name = Text where is_name(it)

fn is_name(text: Str) -> Bool {
  text.size <= most_name_bytes
    and not unicode.trim(text).is_empty()
    and unicode.grapheme_count(text) <= longest_name
}

// The spaces at the ends of what's typed are dropped.
pub fn name_from(typed: Str) -> Name? { Name.of(unicode.trim(typed)) }

pub data Design { name: Name, layout: Layout }

// There's no par in here, since it couldn't be trusted.
data Parcel is Bytes { name: Text, plan: Plan }

// The form that was written before the crab's weight could be chosen. It reads as a Parcel whose
// crab has the usual weight.
data FirstParcel is Bytes { name: Text, plan: FirstPlan }

data FirstPlan {
  width: Int,
  rows: List<List<Ground>>,
  things: List<Thing>,
  hooks: List<Hook>,
  crab: Perch?,
  steps: Cell?,
}

// Without the checksum, a changed letter could give another market.
data Wrapping is Bytes { parcel: List<u8>, checksum: u32 }

pub type Flaw = damaged | bad_name | against_the_rules(Fault)

pub fn Design.code(self) -> Text { wrap(Parcel { name: @name, plan: @layout.plan }) }

// This tells one layout from another, whatever their names.
pub fn layout_code(layout: Layout) -> Text { wrap(Parcel { name: "", plan: layout.plan }) }

fn wrap(contents: Parcel) -> Text {
  parcel = pack(contents)
  codec.base64_url(bytes.encode(Wrapping { parcel, checksum: crc.crc32(0, parcel) }))
}

// Bests and kept games are stored under a layout's code, so that must never change. The first form
// is still written wherever it says the same.
fn pack(contents: Parcel) -> List<u8> {
  Plan { width, rows, things, hooks, crab, steps, .. } = contents.plan
  plan = FirstPlan { width, rows, things, hooks, crab, steps }
  first = bytes.encode(FirstParcel { name: contents.name, plan })
  if bytes.try_decode<Parcel>(first) == contents { first } else { bytes.encode(contents) }
}

// Whatever the code, the result is a Layout, and so obeys the building rules.
pub fn Design.read(code: Str) -> Design fails Flaw {
  parcel = unwrap(code) else fail Flaw.damaged
  layout = Layout.of(parcel.plan) catch fault { fail Flaw.against_the_rules(fault) }
  Design { name: Name.of(parcel.name) else fail Flaw.bad_name, layout }
}

fn unwrap(code: Str) -> Parcel? {
  wrapping =
    try bytes.try_decode<Wrapping>(try codec.from_base64_exact(code, codec.base64_url_safe))
  if crc.crc32(0, wrapping.parcel) != wrapping.checksum { return none }
  bytes.try_decode<Parcel>(wrapping.parcel)
}

// What follows the # in a link.
pub fn Design.fragment(self) -> Text { "market={@code()}" }

pub fn Design.from_fragment(fragment: Str) -> Design fails Flaw {
  Design.read(fragment.strip_prefix("market=") else fail Flaw.damaged)
}

// The storage and a link each give back exactly the market that was built.
pub proof fn reads_back(design: Design) {
  claim Design.read(design.code()) returns read and read == design
  claim Design.from_fragment(design.fragment()) returns opened and opened == design
}

// Two layouts never share a best or a kept game, even if only the crab's weight differs.
pub proof fn codes_are_apart(layout: Layout, other: Layout) {
  claim if layout_code(layout) == layout_code(other) {
    unwrap(layout_code(layout))?.plan == layout.plan and layout == other
  }
}
