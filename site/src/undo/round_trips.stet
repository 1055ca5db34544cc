// A carry that's undone at once leaves its load just where it was. A claim can't make calls that
// edit, so each of these functions makes one kind of carry, and is proved always to return true.
import shading { Vec2 }
import ../world { World }
import ./origin { Origin }

pub fn ball_goes_back(before: World, k: Size, to: Vec2, lets_go: Bool) -> ProofOnly<Bool> {
  claim result

  var world = copy before
  (ball, number) = (before.balls[k], before.balls[k].spiral)
  lower = before.ledger.rests_on.get(number)
  if world.lift(number) is not none { return proof_only(true) }
  world.carry(to)
  if lets_go { _ = world.put_down(to) }
  prove identical(world.balls[k].radius, ball.radius) and world.balls[k].spiral == number
  prove identical(world.origin, some(Origin.of_ball(ball, lower)))
  prove if lower is some(top) { world.ledger.why_not_stack(number, top) is none }
  is_undone = world.undo().refusal is none
  prove is_undone
  prove world.ledger.rests_on.get(number) == lower
  proof_only(
    is_undone
      and world.ledger.load == :nothing
      and world.ledger.rests_on.get(number) == lower
      and (lower is not none or identical(world.balls[k].at, ball.at))
  )
}

pub fn lying_thing_goes_back(
  before: World,
  cell: Size,
  position: Size,
  to: Vec2,
  lets_go: Bool,
) -> ProofOnly<Bool> {
  claim result

  var world = copy before
  world.pick_up(cell, position)
  if lets_go { _ = world.put_down(to) }
  is_undone = world.undo().refusal is none
  proof_only(is_undone and world.ledger.cells[cell].things == before.ledger.cells[cell].things)
}

pub fn worn_thing_goes_back(
  before: World,
  k: Size,
  layer: Size,
  to: Vec2,
  lets_go: Bool,
) -> ProofOnly<Bool> {
  claim result

  var world = copy before
  (ball, number) = (before.balls[k], before.balls[k].spiral)
  worn = before.ledger.spirals[number].layers[layer]
  world.take_off(number, layer)
  if lets_go { _ = world.put_down(to) }
  prove world.loose_thing() == worn.things[0]
  is_undone = world.undo().refusal is none
  (inside, now) = (world.ledger.spirals[number], world.balls[k])
  prove inside.layers.last()?.things == worn.things
  proof_only(
    is_undone
      and inside.worn > 0
      and inside.layers.last()?.things == worn.things
      and identical(now.spots[now.spots.size - 1].side, ball.spots[layer].side)
      and identical(now.spin, ball.spin)
  )
}
