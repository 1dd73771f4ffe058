// Plays against a plain record of what the player should find, with and without the page.
import random
import test_tabs
import ./listener { expect_description }
import ./pauses { wait_out_double_press }
import ./player { choose_level, follow, in_words, move_count, open_game }
import ./rules/grid { Turn }
import ./rules/kept
import ./rules/levels
import ./rules/market { Market }
import ./rules/solver

// A small market, one with hooks, and one with sardines.
const played_in = [0, 5, 19]

// `past` has what each Undo should bring back, and `future` each Redo.
type Expected { start: Market, now: Attempt, past: List<Attempt> = [], future: List<Attempt> = [] }

fn Expected.new(level: Int) -> Expected {
  start = levels.all[level].start()
  Expected { start, now: Attempt(start) }
}

fn Expected.pick_move(self, pick: Int) -> Move {
  moves = solver.candidate_moves(@now.market) + [Move.scuttle(1)]
  moves[pick % moves.size]
}

fn Expected.go_on(edit self, take next: Attempt) {
  @past.push(replace(edit @now, next))
  @future.clear()
}

fn Expected.play(edit self, move: Move) -> Bool {
  var next = copy @now
  next.play(move) catch _ { return false }
  @go_on(next)
  true
}

fn Expected.undo(edit self) {
  if @past.pop() is some(earlier) { @future.push(replace(edit @now, earlier)) }
}

fn Expected.redo(edit self) {
  if @future.pop() is some(later) { @past.push(replace(edit @now, later)) }
}

fn Expected.start_over(edit self) {
  if not @now.moves().is_empty() { @go_on(Attempt(@start)) }
}

// The game is the very one that was left, and Undo goes back through its counted moves.
fn Expected.come_back(edit self) {
  if @now.market.is_escaped() { @now = Attempt(@start) }
  @past.clear()
  @future.clear()
  var earlier = Attempt(@start)
  for move in @now.moves() {
    @past.push(earlier)
    earlier.play(move)
  }
}

type Deed = move(pick: u8) | moves(u8, u8, u8) | undo | redo | start_over | leave
type Deeds = List<Deed> where it.size <= 120

fn try_move(edit game: Timeline, edit expected: Expected, pick: u8) {
  move = expected.pick_move(pick)
  is_made = expected.play(move)
  game.play(move) catch _ { expect not is_made }
}

test "leaving and coming back never changes a game, whatever was played" (deeds: Deeds) {
  set_time_limit(2m)
  var expected = Expected(each(played_in)), game = Timeline(expected.now)
  for deed in deeds {
    match deed {
      :move(pick) => try_move(edit game, edit expected, pick)
      :moves(a, b, c) => for pick in [a, b, c] { try_move(edit game, edit expected, pick) }
      :undo => {
        expect game.take_back() == not expected.past.is_empty()
        expected.undo()
      }
      :redo => {
        expect game.put_back() == not expected.future.is_empty()
        expected.redo()
      }
      :start_over => {
        if not game.now.moves().is_empty() { game.step_to(Attempt(expected.start)) }
        expected.start_over()
      }
      :leave => {
        game = Timeline(kept.restore(expected.start, kept.text_of(game.now)))
        expected.come_back()
      }
    }

    expect game.now == expected.now
    expect game.can_undo() == not expected.past.is_empty()
    expect game.can_redo() == not expected.future.is_empty()
  }
}

test "the page keeps every game through random play, reloads and changes of market" with test_tabs {
  set_time_limit(3m)
  var dice = random.new(each(1, 2)), level = 0
  var games = Map.of(played_in, index => (index, Expected(index)))
  tab = open_game()
  for _ in 0..80 {
    match dice.below(16) {
      0 | 1 => {
        tab.reload()
        games[level].come_back()
      }
      2 | 3 => {
        others = played_in.filter(index => index != level)
        level = others[dice.below(others.size)]
        choose_level(tab, levels.all[level].name)
        wait_out_double_press()
        games[level].come_back()
      }
      4 | 5 | 6 => {
        tab.press("z")
        games[level].undo()
      }
      7 | 8 => {
        tab.press("y")
        games[level].redo()
      }
      9 => {
        tab.press("r")
        games[level].start_over()
      }
      else => for _ in 0..2 {
        from = copy games[level].now.market
        move = games[level].pick_move(dice.below(256))
        if games[level].play(move) { follow(tab, from, [move]) }
      }
    }

    expect move_count(tab) == "{games[level].now.moves().size}"
    expect_description(in_words(tab), games[level].now.market)
  }
}

test "Undo and Redo go the whole length of a game that's longer than the history" {
  set_time_limit(2m)
  (start, length) = (levels.all[0].start(), 1100)
  var long = Attempt(start)
  long.play(:scuttle(4))
  for at in 1..length { long.play(:twist(Turn.all[(at + 1) % 2])) }

  var game = Timeline(kept.restore(start, kept.text_of(long)))
  for count in reverse 0..length { expect game.take_back() and game.now.moves().size == count }
  expect not game.can_undo() and game.now.market == start
  for _ in 0..length { expect game.put_back() }
  expect game.now == long and not game.can_redo()
}
