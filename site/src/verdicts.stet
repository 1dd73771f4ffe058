// What's known about each layout that has been checked since the page was opened. A verdict is
// looked up by its layout, so one that comes late can't be taken for another's.
import ./rules/check { Check, Verdict }
import ./rules/layout { Layout }
import ./rules/solver { positions_per_slice }

var known = Map<Layout, Verdict>()

pub fn of(layout: Layout) -> Verdict? { @known.get(layout) }

pub fn work_out(layout: Layout) -> Verdict {
  (await think(layout, Int.max_value())) else panic("a check gives up long before this")
}

// The quick ones go first, so that a tangled one can't keep them waiting.
pub fn work_out_all(layouts: [Layout]) {
  for slices in [20, Int.max_value()] {
    for layout in layouts.filter(other => of(other) is none) {
      _ = await think(layout, slices)
      await sleep(1ms)
    }
  }
}

fn think(layout: Layout, slices: Int) -> Verdict? {
  if of(layout) is some(verdict) { return verdict }
  var check = Check(layout)
  for _ in 0..slices {
    if check.advance(positions_per_slice) is some(verdict) { @known[layout] = verdict }
    if of(layout) is some(verdict) { return verdict }
    await sleep(1ms)
  }

  none
}
