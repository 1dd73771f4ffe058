// What's known about each layout that has been checked since the page was opened. A verdict is
// looked up by its layout, so one that comes late can't be taken for another's.
import ./rules/check { Check, Verdict }
import ./rules/layout { Layout }
import ./rules/solver { positions_per_slice }

var known = Map<Layout, Verdict>()

pub fn of(layout: Layout) -> Verdict? { @known.get(layout) }

pub fn work_out(layout: Layout) -> Verdict {
  var check = Check(layout)
  loop {
    if of(layout) is some(verdict) { return verdict }
    if check.advance(positions_per_slice) is some(verdict) {
      @known[layout] = verdict
    } else {
      await sleep(1ms)
    }
  }
}
