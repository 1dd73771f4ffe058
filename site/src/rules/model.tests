// A slow, plain version of the rules, which shares no code with them. It moves things through real
// angles, a little at a time. The claims cover moves and refusals alike, but take a sweep's formula
// and each thing's weight on trust. This works those out for itself.
import math { pi }
import random
import ./clutter { Hook, Kind, Thing }
import ./crab { Crab }
import ./grid { Cell, Heading }
import ./levels
import ./market { Market, Move }
import ./solver

type Model { crab: Crab, things: List<Thing>, hooks: List<Hook>, sardines: List<Cell> }

fn model_of(market: Market) -> Model {
  hooks = market.hooks.sorted_by(hook => (hook.low, hook.high))
  Model { crab: market.crab, things: market.things, hooks, sardines: market.sardines }
}

const compass: List<(Heading, Int, Int)> = [
  (:up, 0, -1), (:right, 1, 0), (:down, 0, 1), (:left, -1, 0),
]

fn bearing(facing: Heading, quarters: Int) -> (Heading, Int, Int) {
  compass[((compass.find_where(point => point.0 == facing) else 0) + quarters + 4) % 4]
}

fn spun(cell: Cell, pivot: Cell, degrees: Int) -> (F64, F64) {
  (x, y, angle) = (F64(cell.x - pivot.x), F64(cell.y - pivot.y), F64(degrees) * pi / 180.0)
  (
    F64(pivot.x) + x * angle.cos() - y * angle.sin(),
    F64(pivot.y) + x * angle.sin() + y * angle.cos(),
  )
}

fn landing(cell: Cell, pivot: Cell, sign: Int) -> Cell {
  (x, y) = spun(cell, pivot, 90 * sign)
  Cell { x: x.round().to_int_clamped(), y: y.round().to_int_clamped() }
}

// Every tile that a disc overlaps at some point in its quarter turn.
fn brushed(cell: Cell, pivot: Cell, sign: Int) -> Set<Cell> {
  var tiles = Set<Cell>()
  for degrees in 0..=90 {
    (x, y) = spun(cell, pivot, degrees * sign)
    for (tile_x, tile_y) in [
      (x.floor(), y.floor()), (x.floor(), y.ceil()), (x.ceil(), y.floor()), (x.ceil(), y.ceil()),
    ] {
      if (x - tile_x).hypot(y - tile_y) < 0.999999 {
        tiles.add(Cell { x: tile_x.to_int_clamped(), y: tile_y.to_int_clamped() })
      }
    }
  }

  tiles
}

fn holds(market: Market, cell: Cell, kinds: [Kind]) -> Bool {
  market.things.any(thing => kinds.has(thing.kind) and thing.cells.has(cell))
}

fn walked(market: Market, path: [Cell], end: Cell, facing: Heading) -> Model? {
  floor = market.floor.value
  if path.any(cell => floor.counters.has(cell) or holds(market, cell, [:bucket, :crate, :barrel])) {
    return none
  }

  if not (floor.awnings.has(end) or end == floor.steps or holds(market, end, [:parasol, :tray])) {
    return none
  }

  sardines_eaten = market.crab.sardines_eaten + market.sardines.count(cell => path.has(cell))
  sardines = market.sardines.filter(cell => not path.has(cell))
  crab = Crab { ..market.crab, cell: end, facing, sardines_eaten }
  Model { ..model_of(market), crab, sardines }
}

fn is_linked(hooks: [Hook], from: Int, to: Int, depth: Int) -> Bool {
  from == to
    or (depth > 0 and hooks.any(hook => {
      (hook.low == from and is_linked(hooks, hook.high, to, depth - 1))
        or (hook.high == from and is_linked(hooks, hook.low, to, depth - 1))
    }))
}

fn weight(thing: Thing) -> F64 {
  match thing.kind {
    :tray => F64(thing.cells.size)
    :barrel => 5.0
    :crate => 2.0
    else => 1.0
  }
}

fn twisted(market: Market, held: Int, pinched: Cell, sign: Int) -> Model? {
  crab = market.crab
  is_carried =
    List.filled_by(market.things.size, at => is_linked(market.hooks, held, at, market.things.size))
  var load = 0.0, in_the_way = market.floor.counters + [market.floor.steps]
  for at, thing in market.things {
    if is_carried[at] { load += weight(thing) } else { in_the_way.extend(thing.cells) }
  }

  if load > F64(crab.starting_half_pounds) / 2.0 + 2.0 * F64(crab.sardines_eaten) {
    var path = List<Cell>()
    for cell in brushed(crab.cell, pinched, sign) { path.push(cell) }
    return walked(market, path, landing(crab.cell, pinched, sign), bearing(crab.facing, sign).0)
  }

  var model = model_of(market)
  for at, edit thing in model.things {
    if not is_carried[at] { continue }
    for edit cell in thing.cells {
      tiles = brushed(cell, crab.cell, sign)
      if in_the_way.any(tile => tiles.has(tile)) { return none }
      cell = landing(cell, crab.cell, sign)
    }
  }

  model
}

fn hooked(market: Market, held: Int, other: Int) -> Model? {
  is_beside = market.things[held].cells.any(a => {
    market.things[other].cells.any(b => (a.x - b.x).abs() + (a.y - b.y).abs() == 1)
  })

  if held == other or not is_beside { return none }

  var model = model_of(market)
  hook = Hook { low: min(held, other), high: max(held, other) }
  if model.hooks.find(hook) is some(at) { model.hooks.remove(at) } else { model.hooks.push(hook) }
  model.hooks.sort_by(each_hook => (each_hook.low, each_hook.high))
  model
}

fn expected_after(market: Market, move: Move) -> Model? {
  crab = market.crab
  if move is :scuttle(distance) {
    (_, dx, dy) = bearing(crab.facing, if distance > 0 { 1 } else { -1 })
    path = List.filled_by(distance.abs(), i => Cell {
      x: crab.cell.x + dx * (i + 1),
      y: crab.cell.y + dy * (i + 1),
    })

    return walked(market, path, try path.last(), crab.facing)
  }

  (_, dx, dy) = bearing(crab.facing, 0)
  pinched = Cell { x: crab.cell.x + dx, y: crab.cell.y + dy }
  held = try market.things.find_where(thing => thing.cells.has(pinched))
  if move is :hook(other) { return hooked(market, held, other) }
  twisted(market, held, pinched, if move == :twist(:clockwise) { 1 } else { -1 })
}

// Compares every move from one position, and returns those that are allowed.
fn compare_moves(market: Market) -> List<Move> {
  var moves: List<Move> = [:twist(:clockwise), :twist(:counterclockwise)], allowed = List<Move>()
  for distance in -9..=9 { moves.push(:scuttle(distance)) }
  for other in 0..market.things.size { moves.push(:hook(other)) }
  for move in moves {
    actual: Model? = model_of(market.after(move)) catch _ { none }
    expect actual == expected_after(market, move)
    if actual is not none { allowed.push(move) }
  }

  candidates = solver.candidate_moves(market)
  expect allowed.all(move => candidates.has(move))
  allowed
}

fn ramble_from(market: Market, edit rng: random.Rng) {
  var ramble = copy market
  for _ in 0..25 {
    if ramble.is_escaped() { break }
    allowed = compare_moves(ramble)
    if allowed.is_empty() { break }
    ramble = ramble.after(allowed[rng.below(allowed.size)])
  }
}

test "the rules agree with the model along each level's best route, and on rambles from it" {
  set_time_limit(120s)
  number = each(0..levels.all.size)
  var rng = random.new(u64(number)), market = levels.all[number].start()
  for move in solver.best_route(market) {
    ramble_from(market, edit rng)
    market = market.after(move)
  }
}

test "the rules agree with the model on rambles by a crab of each weight" {
  set_time_limit(120s)
  number = each(0..levels.all.size)
  var rng = random.new(u64(number))
  start = levels.all[number].start()
  for pounds in 1..=9 {
    crab = Crab { ..start.crab, starting_half_pounds: 2 * pounds + 1 }
    market = Market.set_up(start.floor.value, crab, start.things, start.hooks, start.sardines)
    ramble_from(market else panic("only the weight has changed"), edit rng)
  }
}
