// Everything that the page says about a position or a move.
import ./rules/clutter { Hook }
import ./rules/crab { OddHalves }
import ./rules/grid { Cell, Heading }
import ./rules/kept { Damage }
import ./rules/market { Grip, Market, Move, Refusal }

pub fn crab_weight(market: Market) -> Text { weight(market.crab.half_pounds()) }

pub fn weight(half_pounds: OddHalves) -> Text { "{half_pounds / 2}½ lb" }

pub fn bundle_name(market: Market, grip: Grip) -> Text {
  grip.members.map(member => market.things[member].kind.name).join(" + ")
}

pub fn scales_caption(market: Market) -> Str {
  match market.grip() {
    _ if market.is_escaped() => "Nobody’s weighing you today."
    none => "Face something to pinch it."
    some(held) if held.is_heavier => "It’s heavier, so you swing round it."
    some(_) => "It’s lighter, so it swings round you."
  }
}

// For someone who can't see the canvas. Columns and rows count from 0, which is the wall.
pub fn position(market: Market) -> Text {
  if market.is_escaped() { return "The crab has reached the harbor." }
  crab = market.crab
  "The crab is at column {crab.cell.x}, row {crab.cell.y}, facing {crab.facing.name}."
}

pub fn refusal(market: Market, reason: Refusal) -> Text {
  match reason {
    :already_out => "You’re already home."
    :going_nowhere => "You’re there already."
    :empty_claws => "There’s nothing in front of you to pinch."
    :out_of_reach => "Only things that lie side by side can be hooked."
    :in_the_open(_) => "There’s no cover there. The gulls would have you!"
    :blocked(cells) => "No room: that would hit the {obstacle(market, cells)}."
  }
}

fn obstacle(market: Market, cells: [Cell]) -> Text {
  for thing in market.things {
    if thing.cells.any(cell => cells.has(cell)) { return thing.kind.name }
  }

  site = market.floor.site()
  if cells.all(cell => site.is_in_harbor_wall(cell)) { "harbor wall" } else { "counter" }
}

pub table not_restored(damage: Damage) -> Str {
  :unreadable        => "Your game here couldn’t be restored: what was saved can’t be read."
  :against_the_rules => "Your game here couldn’t be restored: its moves break the rules."
}

pub const not_saved = "This game couldn’t be saved, but you can play on."
pub const score_not_saved = "This score couldn’t be saved."
pub const only_sideways = "A crab only walks sideways. To turn, twist round something heavy."
pub const trapped = "There’s no way out from here. Undo a move, or start over."
pub const too_tangled_to_hint = "It’s too tangled from here to find a hint."
pub const how_to_twist = "You’ve got hold of it. Press one of the round arrows to twist."

// What to do, as an order such as "Scuttle right 3 tiles".
pub fn instruction(market: Market, move: Move) -> Text {
  match move {
    :scuttle(distance) => {
      heading = market.crab.facing.turned(if distance > 0 { :clockwise } else { :counterclockwise })
      "Scuttle {heading.name} {distance.abs().with_noun("tile", "tiles")}"
    }
    :twist(turn) => "Twist {turn.name}"
    :hook(other) => {
      held = market.grip()?.held else other
      verb = if market.hooks.has(Hook.between(held, other)) { "Unhook" } else { "Hook" }
      "{verb} the {name_among_neighbors(market, held, other)}"
    }
  }
}

// Two neighbors of one kind are told apart by where they lie, and more by their columns and rows.
fn name_among_neighbors(market: Market, held: Int, other: Int) -> Text {
  kind = market.things[other].kind
  alike = market.neighbors(held).filter(near => near != other and market.things[near].kind == kind)
  own = market.things[other].cells[0]
  if alike.size > 1 { return "{kind.name} at {own.x}, {own.y}" }
  twins = market.things[alike.first() else return kind.name].cells[0]
  side = if own.y != twins.y {
    if own.y < twins.y { "upper" } else { "lower" }
  } else if own.x < twins.x {
    "left"
  } else {
    "right"
  }

  "{side} {kind.name}"
}
