// Undoing the carry of a thing.
import shading { Vec2, vec2 }
import ../hand { Tool }
import ../lawns { lawn }
import ../readout { Readout }
import ../rules/cell { Thing }
import ../session {
  builder, center, drag, drag_face_onto, dropped_by_thaw, hint, is_as_before, nothing_to_undo,
  outfit, run, world_of,
}
import ../target { Target }
import ../weather { Season }
import ../world {
  World, add_ball, add_thing, build_snowman, carrot, clean_snow, dress, grow, leaf, melt_down,
  middle, pebble_a, pebble_b, spare, with_balls,
}

fn things_at(world: World, at: Vec2) -> List<Thing> { world.ledger.cells[lawn.cell_at(at)].things }

fn move_thing(edit world: World, from: Vec2, position: Size, to: Vec2) {
  world.pick_up(lawn.cell_at(from), position)
  expect world.put_down(to) is none
}

test "a thing goes back to its own place in its pile" {
  var world = with_balls([20])
  for look in 0..3 {
    add_thing(edit world, Thing { kind: :pebble, look: u16(look) }, spare)
  }

  before = copy world
  move_thing(edit world, spare, each(0..3), each(spare, vec2(100, 60), world.disc(0).center))
  expect world.undo().refusal is none
  expect world.ledger.cells == before.ledger.cells and world.balls == before.balls
}

test "a thing goes back to its place though a ball has taken the rest of its pile" {
  var world = with_balls([])
  for thing in [leaf, pebble_a] { add_thing(edit world, thing, spare) }
  move_thing(edit world, spare, 1, vec2(100, 60))
  expect world.pack(spare) == 0 and world.undo().refusal is none
  expect things_at(world, spare) == [pebble_a]
}

test "a thirteenth thing goes back, and so does one of twelve, which was met where it was before" {
  var world = with_balls([200, 80])
  for _ in 0..12 { expect dress(edit world, 0, pebble_a, vec2(3, 4)) is none }
  before = copy world
  expect dress(edit world, 0, leaf, Vec2.zero()) == :fully_dressed
  expect world.undo().refusal is none and things_at(world, Vec2.zero()) == [leaf]

  world.take_off(0, world.ledger.spirals[0].wound())
  expect world.put_down(each(spare, world.disc(0).center, world.disc(1).center)) is none
  expect world.undo().refusal is none
  expect world.ledger.spirals == before.ledger.spirals and world.balls == before.balls
}

test "a thing goes back on the same side of a ball that has rolled, outside its new snow" {
  var world = with_balls([20])
  expect dress(edit world, 0, leaf, vec2(2, -3)) is none
  (layer, worn_at) = (world.ledger.spirals[0].wound(), world.balls[0].spots.last()?.side)
  world.take_off(0, layer)
  expect world.put_down(spare) is none
  grow(edit world, 0, 60)
  expect world.undo().refusal is none and world.ledger.spirals[0].worn == 1
  spot = world.balls[0].spots.last() else panic("it has no spots")
  expect spot.side == worn_at and spot.radius == world.balls[0].radius
}

test "a thing comes back from where a thaw dropped it and the wind blew it, and its twin stays" {
  var world = with_balls([5])
  for at in [spare, vec2(5, 5)] { add_thing(edit world, leaf, at) }
  move_thing(edit world, spare, 0, world.disc(0).center)
  if each(true, false) {
    grow(edit world, 0, 10)
    expect world.undo().refusal == :wound_in
  }

  world.begin(:thaw)
  while not world.balls.is_empty() { world.step() }
  is_blown = each(true, false)
  if is_blown {
    for season in [Season.spring, :snowfall] { world.begin(season) }
  }

  expect world.undo().refusal is none and things_at(world, spare) == [leaf]
  expect things_at(world, vec2(5, 5)).has(leaf) == not is_blown
  expect world.ledger.cells.sum(cell => cell.things.count(thing => thing == leaf)) == 2
}

test "there's nothing to undo once the ball that a thing came off has melted away" {
  var world = with_balls([5])
  expect dress(edit world, 0, leaf, Vec2.zero()) is none
  world.take_off(0, world.ledger.spirals[0].wound())
  if each(true, false) { expect world.put_down(spare) is none }
  melt_down(edit world, 0, 0)
  world.step()
  expect world.pack(vec2(150, 60)) == 0 and world.undo().refusal == :nothing_to_undo
}

// ## With the player's hand

test "an eye that was pulled off goes back exactly where it was, as the latest find" {
  var session = builder([200, 80])
  expect add_ball(edit world_of(edit session), 20, clean_snow) == 2
  expect session.world.ledger.spirals[2].layers.all(layer => layer.things.is_empty())
  build_snowman(edit world_of(edit session), middle)
  drag_face_onto(edit session, 2)
  worn = outfit(session, 2)
  drag(edit session, center(session, 2) + vec2(-2, -2), vec2(200, 100))
  expect outfit(session, 2) == worn[1..]
  session.handle(:undo)
  expect outfit(session, 2) == [worn[1], worn[2], worn[0]]

  undone = copy session
  session.handle(:undo)
  expect is_as_before(session, undone) and hint(session) == nothing_to_undo
  drag(edit session, center(session, 2), center(session, 2))
  expect Readout.of(session).caption?.contents == "2 pebbles, 1 carrot"
  expect dropped_by_thaw(session, ball: 2) == [pebble_a, carrot, pebble_b]
}

test "a carry can be undone after slicing, an empty drag, pouring and scattering, which all stay" {
  var session = builder([200, 80, 20])
  build_snowman(edit world_of(edit session), middle)
  add_thing(edit world_of(edit session), carrot, spare)
  drag(edit session, spare, center(session, 2))
  drag(edit session, center(session, 2), center(session, 2))
  expect session.slicer.is_open and outfit(session, 2).size == 1
  session.handle(:close_slice)
  run(edit session, 1)

  empty = vec2(215, 125)
  expect Target.under(session.world, empty) is none
  for tool in [Tool.build, :pour(:cherry), :scatter] {
    session.handle(:choose(tool))
    drag(edit session, empty, empty + vec2(10, 0))
  }

  var expected = copy session.world.ledger.cells
  ground = session.world.yard
  expect expected[ground.cell_at(empty)].dye?.paint == :cherry
  expected[ground.cell_at(spare)].things.push(carrot)
  session.handle(:undo)
  expect session.world.ledger.cells == expected and outfit(session, 2).is_empty()
  expect session.hand.tool == :scatter
}

test "a thing that has been wound in stays there, and the hint says why" {
  var session = builder([20])
  add_thing(edit world_of(edit session), carrot, spare)
  drag(edit session, spare, each(center(session, 0), vec2(60, 120)))
  session.handle(:choose(:roll))
  drag(edit session, center(session, 0) + vec2(-3, 0), vec2(80, 120))
  rolled = copy session
  session.handle(:undo)
  expect is_as_before(session, rolled)
  expect hint(session) == "That's wound into a ball now, so it can't go back."
}
