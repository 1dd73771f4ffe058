import ./rules/chart
import ./rules/levels
import ./rules/solver

fn last_pose(from: Market, move: Move, to: Market) -> Pose {
  var motion = Motion { from, move }, last = at_rest(from)
  while motion.pose(to) is some(pose) {
    last = pose
    motion.seconds += 0.002
  }

  last
}

test "every move's animation ends just where the rules put things" {
  var from = levels.all[each(0..levels.all.size)].start()
  for move in solver.best_route(from) {
    to = from.after(move)
    pose = last_pose(from, move, to)
    expect pose.crab.distance_to(at_rest(to).crab) < 0.01
    expect (pose.angle - at_rest(to).angle).cos() > 0.999
    for at, thing in pose.market.things {
      for i, cell in thing.cells {
        expect pose.place(at, center_of(cell)).distance_to(center_of(to.things[at].cells[i])) < 0.01
      }
    }

    from = to
  }
}

test "a refused move never takes the crab off its tile" {
  market = chart.read(". B =\n. ^ .")
  move = each(Move.scuttle(1), Move.twist(:clockwise))
  for tick in 0..100 {
    motion = Motion {
      from: market,
      move,
      refusal: Refusal.going_nowhere,
      seconds: F64(tick) / 100.0,
    }

    expect (motion.pose(market) else at_rest(market)).crab.cell() == market.crab.cell
  }
}
