// Finds out whether a layout can be played, and what its par is.
import ./attempt { Attempt, replay }
import ./layout { Layout }
import ./market { Market }
import ./solver { Search }

// A layout with a way out. Only a check can make one, so no par is taken on trust.
pub type Playable {
  pub readonly layout: Layout,
  pub readonly start: Market,
  pub readonly par: Int,
  escape: Attempt,
}
  claim @layout.start() == @start
  // Attempt's own claims add that these moves are legal.
  claim @escape.start() == @start and @escape.market.is_escaped() and @escape.moves().size == @par

pub type Missing = crab | steps | both
pub type Verdict = missing(Missing) | playable(Playable) | no_way_out | too_tangled

pub type Check { layout: Layout, search: Search? }

pub fn Check.new(take layout: Layout) -> Check {
  search = layout.start().map(start => Search(Attempt(start)))
  Check { layout, search }
}

// Looks at up to `count` more positions, and returns none if that doesn't settle it.
pub fn Check.advance(edit self, count: Int) -> Verdict? {
  claim if result is some(:playable(playable)) { playable.layout == old @layout }
  claim @layout == old @layout

  edit search = @search else return Verdict.missing(missing_from(@layout))
  match try search.advance(count) {
    :trapped => Verdict.no_way_out
    :too_tangled => Verdict.too_tangled
    :escape(route) => {
      start = @layout.start() else panic("only a finished layout is searched")
      escape = replay(start, route) catch _ { panic("the search only makes legal moves") }
      if not escape.market.is_escaped() { panic("the search's route ends on the steps") }
      Verdict.playable(Playable { layout: @layout, start, par: escape.moves().size, escape })
    }
  }
}

fn missing_from(layout: Layout) -> Missing {
  if layout.plan.crab is not none {
    :steps
  } else if layout.plan.steps is none {
    :both
  } else {
    :crab
  }
}
