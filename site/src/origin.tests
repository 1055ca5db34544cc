import shading { vec2 }
import ./rules/ledger { Refusal }
import ./world { World, add_ball, move_ball, with_balls }

fn run(edit world: World, seconds: Int) {
  for _ in 0..seconds * 60 { world.step() }
}

// Pushes a ball until it has this many kilograms, and lets it come to rest.
fn grow(edit world: World, number: Size, kilograms: Int) {
  while world.ledger.spirals[number].snow < kilograms * 1000 {
    world.push(number, vec2(30, 0))
    world.step()
  }

  run(edit world, 3)
}

test "a ball goes back from the hand, the lawn or another ball, and only once" {
  var world = with_balls([200, 80, 20])
  if each(true, false) {
    expect move_ball(edit world, 2, world.disc(1).center) is none
  }

  before = copy world
  expect world.lift(2) is none
  to = each(vec2(150, 60), world.disc(0).center, world.disc(1).center)
  world.carry(to)
  if each(true, false) { expect world.put_down(to) is none }
  for answer in [none, some(Refusal.nothing_to_undo)] {
    expect world.undo() == answer
    expect world.balls == before.balls and world.ledger == before.ledger
  }
}

test "a lift that's refused isn't a carry" {
  var world = with_balls([200, 80])
  expect move_ball(edit world, 1, world.disc(0).center) is none
  expect world.lift(0) == :not_on_top and world.undo() is none
  expect world.ledger.is_lone(1) and world.balls[1].at == vec2(80, 120)
}

test "a ball doesn't go back on one that it has outgrown, until that has grown too" {
  var world = with_balls([25, 20])
  expect move_ball(edit world, 1, world.disc(0).center) is none
  expect move_ball(edit world, 1, vec2(100, 60)) is none
  grow(edit world, 1, 26)
  before = copy world
  expect world.undo() == :outgrown
  expect world.balls == before.balls and world.ledger == before.ledger
  grow(edit world, 0, 60)
  expect world.undo() is none and world.ledger.rests_on.get(1) == 0
}

test "a ball that has outgrown its place by the hedge lands inside it, and peels nothing" {
  var world = with_balls([5])
  for to in [vec2(150, 150), vec2(100, 60)] { expect move_ball(edit world, 0, to) is none }
  grow(edit world, 0, 40)
  spirals = copy world.ledger.spirals
  expect world.undo() is none
  run(edit world, 1)
  expect world.balls[0].at == vec2(150, 150 - world.balls[0].radius)
  expect world.ledger.spirals == spirals
}

test "a ball that goes back stops rolling, and one that has taken its place gives way" {
  var world = with_balls([80])
  expect move_ball(edit world, 0, vec2(100, 60)) is none
  other = add_ball(edit world, 5, vec2(43, 120), source: vec2(150, 120))
  world.push(0, vec2(30, 0))
  expect world.undo() is none
  expect world.balls[0].at == vec2(40, 120) and world.balls[0].velocity == Vec2.zero()
  run(edit world, 2)
  expect world.disc(0).overlap(world.disc(other)) <= 0
}

test "there's nothing to undo once a carried ball, or the one that it came off, has melted away" {
  var world = with_balls([3, 2])
  expect move_ball(edit world, 1, world.disc(0).center) is none
  expect move_ball(edit world, 1, vec2(100, 60)) is none
  lasting = each(0, 1)
  grow(edit world, lasting, 40)
  world.begin(:thaw)
  while world.balls.size == 2 { world.step() }
  expect add_ball(edit world, 1, vec2(20, 20)) == 1 - lasting
  expect world.undo() == :nothing_to_undo
}
