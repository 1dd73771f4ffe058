// Plays the game's state against a plain record of what the player should find. Each
// `ui_model.run` is one visit to the page, so the next is a reload.
import page { FakeStorage, Storage }
import ui_model
import ./rules/grid { Turn }
import ./rules/levels { Level }
import ./sound { SilentSpeaker }
import ./speaker { Speaker }

with Speaker = SilentSpeaker {}, Storage = FakeStorage()

// A small market, one with hooks, and one with sardines.
const played_in = [0, 5, 19]

type Deed = move(pick: u8) | moves(u8, u8, u8) | undo | redo | start_over | choose(pick: u8)
type Visit = List<Deed> where it.size <= 30
type Visits = List<Visit> where it.size <= 4

// `past` has what each Undo should bring back, and `future` each Redo.
type Expected { now: Attempt, past: List<Attempt> = [], future: List<Attempt> = [] }

fn Expected.go_on(edit self, take next: Attempt) {
  self = Expected { now: next, past: @past + [@now] }
}

// The game is the very one that was left, and Undo goes back through its counted moves.
fn Expected.on_coming_back(self, to: Level) -> Expected {
  var earlier = Attempt(to.start()), past = List<Attempt>()
  if @now.market.is_escaped() { return Expected { now: earlier } }
  for move in @now.moves() {
    past.push(earlier)
    earlier.play(move)
  }

  Expected { now: @now, past }
}

fn try_move(edit expected: Expected, pick: u8) {
  moves = solver.candidate_moves(expected.now.market) + [Move.scuttle(1)]
  move = moves[Int(pick) % moves.size]
  play(move)
  var next = copy expected.now
  next.play(move) catch _ { return }
  expected.go_on(next)
}

fn carry_out(deed: Deed, edit expected: Expected) {
  match deed {
    :move(pick) => try_move(edit expected, pick)
    :moves(a, b, c) => for pick in [a, b, c] { try_move(edit expected, pick) }
    :undo => {
      take_back()
      if expected.past.pop() is some(earlier) {
        expected.future.push(replace(edit expected.now, earlier))
      }
    }
    :redo => {
      put_back()
      if expected.future.pop() is some(later) {
        expected.past.push(replace(edit expected.now, later))
      }
    }
    :start_over => {
      start_over()
      if not expected.now.moves().is_empty() { expected.go_on(Attempt(@level.start())) }
    }
    :choose(pick) => open_level(played_in[Int(pick) % played_in.size])
  }
}

fn expect_game(expected: Expected) {
  expect @position == expected.now.market and @current.moves() == expected.now.moves()
  expect @move_count == expected.now.moves().size
}

test "leaving and coming back never changes a game, whatever was played" (visits: Visits) {
  set_time_limit(2m)
  var games =
    Map.of(played_in, index => (index, Expected { now: Attempt(levels.all[index].start()) }))
  for deeds in visits {
    ui_model.run(() => {
      games[@level_index] = games[@level_index].on_coming_back(@level)
      expect_game(games[@level_index])
      for deed in deeds {
        carry_out(deed, edit games[@level_index])
        if deed is :choose(_) {
          games[@level_index] = games[@level_index].on_coming_back(@level)
        }

        expect_game(games[@level_index])
      }
    })
  }
}

test "Undo and Redo go the whole length of a game that's longer than the history" {
  set_time_limit(2m)
  length = 1100
  var long = Attempt(levels.all[0].start())
  long.play(:scuttle(4))
  for at in 1..length { long.play(:twist(Turn.all[(at + 1) % 2])) }

  ui_model.run(() => {
    expect saved.keep_game(@level, long)
    open_level(0)
    for count in reverse 0..length {
      take_back()
      expect @move_count == count
    }

    expect not @can_undo and @position == @level.start()
    for _ in 0..length { put_back() }
    expect @move_count == length and not @can_redo
  })
}
