// An attempt, with all that Undo and Redo can bring back.
import extra/undo
import ./rules/attempt { Attempt }
import ./rules/market { Move, Refusal }

// The history only goes back so far, and never to before the market was opened. Beyond that, Undo
// takes back the attempt's own moves, and `rewound` has them for Redo, the next one last.
pub type Timeline {
  pub readonly now: Attempt,
  history: undo.History<Attempt>,
  rewound: List<Move> = [],
}

pub fn Timeline.new(take now: Attempt) -> Timeline {
  Timeline { now, history: undo.History<Attempt>.new() }
}

pub fn Timeline.can_undo(self) -> Bool { @history.can_undo() or not @now.moves().is_empty() }
pub fn Timeline.can_redo(self) -> Bool { @history.can_redo() or not @rewound.is_empty() }

pub fn Timeline.play(edit self, move: Move) fails Refusal {
  var next = copy @now
  next.play(move)
  @step_to(next)
}

pub fn Timeline.step_to(edit self, take next: Attempt) {
  @history.record(replace(edit @now, next))
  @rewound.clear()
}

// This and `put_back` return false if there's nothing to do.
pub fn Timeline.take_back(edit self) -> Bool {
  if not @history.undo(edit @now) { @rewound.push(@now.take_back() else return false) }
  true
}

pub fn Timeline.put_back(edit self) -> Bool {
  move = @rewound.pop() else return @history.redo(edit @now)
  @now.play(move) catch _ { panic("this move was made from here before") }
  true
}
