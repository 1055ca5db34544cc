import shading { vec2 }
import ./lawns { lawn }
import ./rules/cell { Thing }
import ./world { add_thing, dress, with_balls }

const berry = Thing { kind: :berry, look: 0 }

test "a press takes a worn thing before a ball, and a ball before a thing on the lawn" {
  var world = with_balls([200])
  (on_ball, beside) = (vec2(45.5, 120.5), vec2(53.5, 120.5))
  for at in [on_ball, beside] { add_thing(edit world, berry, at) }
  expect Target.under(world, on_ball) == :ball(0)
  expect Target.under(world, beside) is some(:lying(cell, _)) and cell == lawn.cell_at(beside)
  expect dress(edit world, 0, berry, vec2(5.5, 0.5)) is none
  expect Target.under(world, on_ball) is some(:worn(0, _))
}

fn expect_to_take_back(thing: Thing, x: i8, y: i8) {
  var world = with_balls([20])
  offset = vec2(F32(x), F32(y)) / 14
  expect dress(edit world, 0, thing, offset) is none
  match Target.under(world, world.disc(0).center + offset) {
    some(:worn(ball, layer)) => expect world.ledger.spirals[ball].layers[layer].things == [thing]
    some(:lying(cell, position)) => expect world.ledger.cells[cell].things[position] == thing
    else => panic("it isn't there")
  }
}

test "whatever is put down is under the hand, so that the next arrow key carries it on" (
  thing: Thing,
  x: i8,
  y: i8,
) {
  set_time_limit(5m)
  expect_to_take_back(thing, x, y)
}

test "a thin thing that was let go just off a ball's rim can be taken back" {
  expect_to_take_back(Thing { kind: :cone, look: 0 }, 67, -58)
}

test "a thing that was let go on the corner of four cells is taken back, and not its neighbor" {
  expect_to_take_back(Thing { kind: :pebble, look: 0 }, 112, -112)
}

test "a twig points outward from where it was put, and can be taken by its tip" {
  var world = with_balls([200])
  outward = each(vec2(1, 0), vec2(-0.8, -0.6), vec2(0, 1))
  expect dress(edit world, 0, Thing { kind: :twig, look: u16(each(0..4)) }, outward * 10) is none
  expect Target.under(world, vec2(40, 120) + outward * 16) is some(:worn(0, _))
  expect Target.under(world, vec2(40, 120) + outward * 7) == :ball(0)
}
