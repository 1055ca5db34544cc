import shading { vec2 }
import ./lawns { lawn }
import ./rules/cell { Thing }
import ./rules/ledger { Refusal }
import ./weather { Season }
import ./world {
  World, leaf, pebble_a, spare, add_ball, add_thing, build_snowman, but_for_feet, dress, melt_down,
  move_ball, run_world, with_balls,
}

// Pushes a ball until it has this many kilograms, and lets it come to rest.
fn grow(edit world: World, number: Size, kilograms: Int) {
  while world.ledger.spirals[number].snow < kilograms * 1000 {
    world.push(number, vec2(30, 0))
    world.step()
  }

  run_world(edit world, 3)
}

test "a ball goes back from the hand, the lawn or another ball, and only once" {
  var world = with_balls([200, 80, 20])
  if each(true, false) {
    expect move_ball(edit world, 2, world.disc(1).center) is none
  }

  before = copy world
  expect world.lift(2) is none
  to = each(vec2(150, 60), world.disc(0).center, world.disc(1).center)
  world.carry(to)
  if each(true, false) { expect world.put_down(to) is none }
  for answer in [none, some(Refusal.nothing_to_undo)] {
    expect world.undo() == answer
    expect but_for_feet(world) == but_for_feet(before) and world.ledger == before.ledger
  }
}

test "a lift that's refused isn't a carry" {
  var world = with_balls([200, 80])
  expect move_ball(edit world, 1, world.disc(0).center) is none
  expect world.lift(0) == :not_on_top and world.undo() is none
  expect world.ledger.is_lone(1) and world.balls[1].at == vec2(80, 120)
}

test "a ball doesn't go back on one that it has outgrown, until that has grown too" {
  var world = with_balls([25, 20])
  expect move_ball(edit world, 1, world.disc(0).center) is none
  expect move_ball(edit world, 1, vec2(100, 60)) is none
  grow(edit world, 1, 26)
  before = copy world
  expect world.undo() == :outgrown
  expect world.balls == before.balls and world.ledger == before.ledger
  grow(edit world, 0, 60)
  expect world.undo() is none and world.ledger.rests_on.get(1) == 0
}

test "a ball that has outgrown its place by the hedge lands inside it, and peels nothing" {
  var world = with_balls([5])
  for to in [vec2(150, 150), vec2(100, 60)] { expect move_ball(edit world, 0, to) is none }
  grow(edit world, 0, 40)
  spirals = copy world.ledger.spirals
  expect world.undo() is none
  run_world(edit world, 1)
  expect world.balls[0].at == vec2(150, 150 - world.balls[0].radius)
  expect world.ledger.spirals == spirals
}

test "a ball that goes back stops rolling, and one that has taken its place gives way" {
  var world = with_balls([80])
  expect move_ball(edit world, 0, vec2(100, 60)) is none
  other = add_ball(edit world, 5, vec2(43, 120), source: vec2(150, 120))
  world.push(0, vec2(30, 0))
  expect world.undo() is none
  expect world.balls[0].at == vec2(40, 120) and world.balls[0].velocity == Vec2.zero()
  run_world(edit world, 2)
  expect world.disc(0).overlap(world.disc(other)) <= 0
}

test "a ball that has outgrown its place by a snowman lands on the nearest clear lawn" {
  var world = with_balls([200, 80, 20, 5])
  build_snowman(edit world, vec2(120, 60))
  neighbor = add_ball(edit world, 5, vec2(143, 60), source: vec2(180, 20))
  for to in [vec2(135.5, 60), vec2(100, 100)] { expect move_ball(edit world, 3, to) is none }
  grow(edit world, 3, 40)
  before = copy world
  expect world.undo() is none
  run_world(edit world, 2)
  expect world.ledger.spirals == before.ledger.spirals
    and world.balls[neighbor] == before.balls[neighbor]
  expect (world.balls[3].at - vec2(135.5, 60)).length() < 12
  expect world.discs().all(((other, disc)) => other == 3 or disc.overlap(world.disc(3)) <= 0)
}

test "on a lawn that has filled up with small balls, a large one goes back and none gathers" {
  set_time_limit(5m)
  var world = with_balls([200])
  expect move_ball(edit world, 0, vec2(130, 70)) is none and world.lift(0) is none
  for k in 0..500 {
    _ = world.pack(vec2(60 + F32(k % 25) * 5.6, 20 + F32(k / 25) * 5.6))
  }

  run_world(edit world, 5)
  before = copy world
  expect world.balls.size > 400 and world.balls.all(ball => ball.velocity == Vec2.zero())
  expect world.undo() is none
  run_world(edit world, 1)
  expect world.balls[0].at == vec2(130, 70) and world.ledger.spirals == before.ledger.spirals
}

test "a ball that's coasting toward the one that goes back stops, and one that will miss goes on" {
  var world = with_balls([20])
  coasting = add_ball(edit world, 80, vec2(100, 60))
  for to in [vec2(135, F32(each(60, 100))), vec2(40, 120)] {
    expect move_ball(edit world, 0, to) is none
  }

  for _ in 0..30 {
    world.push(coasting, vec2(100, 0))
    world.step()
  }

  expect world.undo() is none and world.disc(0).overlap(world.disc(coasting)) < -1
  undone = copy world
  run_world(edit world, 3)
  expect world.balls[0] == undone.balls[0]
  expect (world.balls[coasting] == undone.balls[coasting]) == (world.balls[0].at.y == 60)
}

test "a child lets go of a ball that makes room for another" {
  var world = with_balls([200])
  world.let_children_in()
  run_world(edit world, 2)
  :rolling(number, _) = world.children[0].errand else panic("the child should be rolling by now")
  ahead = world.disc(number).center + world.children[0].heading * 22
  expect move_ball(edit world, 0, ahead) is none and world.lift(0) is none
  run_world(edit world, 2)
  expect world.undo() is none and world.children[0].errand is :resting
  undone = copy world
  run_world(edit world, 2)
  for ball in [0, number] { expect world.ball(ball) == undone.ball(ball) }
}

test "there's nothing to undo once a carried ball, or the one that it came off, has melted away" {
  var world = with_balls([3, 2])
  expect move_ball(edit world, 1, world.disc(0).center) is none
  expect move_ball(edit world, 1, vec2(100, 60)) is none
  lasting = each(0, 1)
  grow(edit world, lasting, 40)
  world.begin(:thaw)
  while world.balls.size == 2 { world.step() }
  expect add_ball(edit world, 1, vec2(20, 20)) == 1 - lasting
  expect world.undo() == :nothing_to_undo
}

fn things_at(world: World, at: Vec2) -> List<Thing> { world.ledger.cells[lawn.cell_at(at)].things }

fn move_thing(edit world: World, from: Vec2, position: Size, to: Vec2) {
  world.pick_up(lawn.cell_at(from), position)
  expect world.put_down(to) is none
}

test "a thing goes back to its own place in its pile" {
  var world = with_balls([20])
  for look in 0..3 {
    add_thing(edit world, Thing { kind: :pebble, look: u16(look) }, spare)
  }

  before = copy world
  move_thing(edit world, spare, each(0..3), each(spare, vec2(100, 60), world.disc(0).center))
  expect world.undo() is none
  expect world.ledger.cells == before.ledger.cells and world.balls == before.balls
}

test "a thing goes back to its place though a ball has taken the rest of its pile" {
  var world = with_balls([])
  for thing in [leaf, pebble_a] { add_thing(edit world, thing, spare) }
  move_thing(edit world, spare, 1, vec2(100, 60))
  expect world.pack(spare) == 0 and world.undo() is none
  expect things_at(world, spare) == [pebble_a]
}

test "a thirteenth thing goes back, and so does one of twelve, which was met where it was before" {
  var world = with_balls([200, 80])
  for _ in 0..12 { expect dress(edit world, 0, pebble_a, vec2(3, 4)) is none }
  before = copy world
  expect dress(edit world, 0, leaf, Vec2.zero()) == :fully_dressed
  expect world.undo() is none and things_at(world, Vec2.zero()) == [leaf]

  world.take_off(0, world.ledger.spirals[0].wound())
  expect world.put_down(each(spare, world.disc(0).center, world.disc(1).center)) is none
  expect world.undo() is none
  expect world.ledger.spirals == before.ledger.spirals and world.balls == before.balls
}

test "a thing goes back on the same side of a ball that has rolled, outside its new snow" {
  var world = with_balls([20])
  expect dress(edit world, 0, leaf, vec2(2, -3)) is none
  (layer, worn_at) = (world.ledger.spirals[0].wound(), world.balls[0].spots.last()?.side)
  world.take_off(0, layer)
  expect world.put_down(spare) is none
  grow(edit world, 0, 60)
  expect world.undo() is none and world.ledger.spirals[0].worn == 1
  spot = world.balls[0].spots.last() else panic("it has no spots")
  expect spot.side == worn_at and spot.radius == world.balls[0].radius
}

test "a thing comes back from where a thaw dropped it and the wind blew it, and its twin stays" {
  var world = with_balls([5])
  for at in [spare, vec2(5, 5)] { add_thing(edit world, leaf, at) }
  move_thing(edit world, spare, 0, world.disc(0).center)
  if each(true, false) {
    grow(edit world, 0, 10)
    expect world.undo() == :wound_in
  }

  world.begin(:thaw)
  while not world.balls.is_empty() { world.step() }
  is_blown = each(true, false)
  if is_blown {
    for season in [Season.spring, :snowfall] { world.begin(season) }
  }

  expect world.undo() is none and things_at(world, spare) == [leaf]
  expect things_at(world, vec2(5, 5)).has(leaf) == not is_blown
  expect world.ledger.cells.sum(cell => cell.things.count(thing => thing == leaf)) == 2
}

test "there's nothing to undo once the ball that a thing came off has melted away" {
  var world = with_balls([5])
  expect dress(edit world, 0, leaf, Vec2.zero()) is none
  world.take_off(0, world.ledger.spirals[0].wound())
  if each(true, false) { expect world.put_down(spare) is none }
  melt_down(edit world, 0, 0)
  world.step()
  expect world.pack(vec2(150, 60)) == 0 and world.undo() == :nothing_to_undo
}
