import ./layout { charted, quick_dip }
import ./levels
import ./plan { Ground }

// The code that anyone could make for a plan, whatever rules it breaks.
pub fn forged(name: Str, plan: Plan) -> Text { wrap(Parcel { name, plan }) }

pub fn with_gap() -> Plan {
  var plan = copy charted(quick_dip).plan
  plan.rows[3][0] = :open
  plan
}

pub fn eleven_wide() -> Plan {
  rows = charted(quick_dip).plan.rows.map(row => row + List.filled(6, Ground.counter))
  Plan { ..charted(quick_dip).plan, width: 11, rows }
}

test "a market is written in this form, which later versions have to go on reading" {
  code = [
    "goersbgb8EY1GFjvgt8w2XBKVHdvIENyYXRlc4ZnNq-ZAZ1O0SPkmPuhAtAlIIQAAWZowI9CwI9CwI9CwI9CwI9C",
    "wI9CwI9CwI9CaMCPQsCXF8CXF8CXF8CXF8CXF8CPQsCPQmjAj0LA9kXAlxfAlxfAlxfA9kXAlxfAj0JowI9CwPZF",
    "wPZFwJcXwPZFwJcXwJcXwI9CaMCPQsD2RcD2RcCXF8CXF8CXF8CXF8CPQmjAj0LAj0LAj0LAj0LAj0LAj0LAj0LA",
    "j0KCi634sgUFogL4ElA7oQKLrfiyAwLAHo2hAout-LIEAsAejYIf22n0wGNIgout-LIBAwg",
  ].join("")

  design = Design { name: "Two Crates", layout: charted(levels.all[5].chart, hooks: "cd") }
  expect design.code() == code and Design.read(code) == design
}

pub fn quick_dip_at(crab_half_pounds: Int) -> Plan {
  Plan { ..charted(quick_dip).plan, crab_half_pounds }
}

test "a market with another weight is written in this form, which has to stay as it is too" {
  code = [
    "goersbgbLbS0nliZgt8w2XBJUXVpY2sgRGlwh2c2r5kBnRqeTtEj5Jj7YGVlwI9CwI9CwI9CwI9CwI9CZcCPQsCX",
    "F8CXF8D2RcCPQmXAj0LAlxfAlxfA9kXAj0JlwI9CwPZFwPZFwJcXwI9CZcCPQsCPQsCPQsCPQsCPQoKLrfiyAwQD",
    "oQL4ElA7oQKLrfiyAgLA7YeCH9tp9MBjSIKLrfiyAQMF",
  ].join("")

  design = Design { name: "Quick Dip", layout: Layout.of(quick_dip_at(3)) }
  expect design.code() == code and Design.read(code) == design
}

test "a code that's cut off, lengthened or changed anywhere is damaged" {
  code = Design { name: "Quick Dip", layout: Layout.of(quick_dip_at(each(7, 3))) }.code()
  for at in 0..code.size {
    expect Design.read(code[..at]) fails :damaged
    expect Design.read("{code[..=at]}A{code[at + 1..]}") fails :damaged
    for letter in ["A", "B", "z", "%"] {
      changed = code[..at] + letter + code[at + 1..]
      if changed != code { expect Design.read(changed) fails :damaged }
    }
  }
}

test "a code with a true checksum still has to obey the building rules" {
  expect Design.read(forged("Gap", with_gap())) fails :against_the_rules(:broken_wall)
  expect Design.read(forged("Wide", eleven_wide())) fails :against_the_rules(:wrong_size)
  expect Design.read(forged("Big", quick_dip_at(21))) fails :against_the_rules(:weight_out_of_range)
  expect Design.read(forged("Even", quick_dip_at(4))) fails :against_the_rules(:whole_pounds)
  expect Design.read(forged("", charted(quick_dip).plan)) fails :bad_name
}

test "a name has 1 to 30 characters, in any alphabet" {
  character = each("a", "ы", "蟹", "🦀", "e\u{301}", "कि", "👨‍👩‍👧‍👦")
  for count in [0, 1, 30, 31] {
    name = Name.of(character.repeat(count))
    expect (name is not none) == (count is 1 | 30)
    design = Design { name: name else continue, layout: charted(quick_dip) }
    expect Design.read(design.code()) == design
  }
}

expect Name.of(" \u{a0}") is none and Name.of("e" + "\u{301}".repeat(1000)) is none

test "no bytes at all make reading panic" (parcel: List<u8>) {
  code = codec.base64_url(bytes.encode(Wrapping { parcel, checksum: crc.crc32(0, parcel) }))
  expect Design.read(code) fails :damaged
}
