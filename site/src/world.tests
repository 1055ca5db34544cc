// Helpers that set up a World for the tests of every subject. They're here since only this file may
// write a World's fields.
import shading { vec3 }
import ./ball { Spot, radius_of }
import ./lawns { lawn }
import ./rules/cell { Thing }

pub fn run_world(edit world: World, seconds: Int) {
  for _ in 0..seconds * 60 { world.step() }
}

// Two places on the open lawn. No leaf or pebble lies near `clean_snow` in the yards of these
// tests.
pub const middle = vec2(150, 70)
pub const clean_snow = vec2(215, 125)

// ## Balls

// Adds a ball of about this weight, of snow from the cells that are nearest to `source`.
pub fn add_ball(edit world: World, kilograms: Int, at: Vec2, source: Vec2? = none) -> Size {
  from = source else at
  var made = Ball { spiral: world.ledger.empty_spiral(), at }
  nearest = world.yard.cells_within(from, 90)
    .sorted_by(cell => (world.yard.center_of(cell) - from).length())
  for cell in nearest {
    if world.ledger.spirals[made.spiral].snow >= kilograms * 1000 { break }
    if not world.ledger.peel(made.spiral, cell) { continue }
    made.radius = radius_of(world.ledger.spirals[made.spiral].snow)
    made.spots.push(Spot { side: vec3(0, 0, -1), radius: made.radius, ball_at: from })
  }

  world.balls.push(made)
  made.spiral
}

// Balls of about these weights, numbered in that order, at x = 40, 80, 120 and so on.
pub fn with_balls(kilograms: [Int], ground: Yard = lawn) -> World {
  var world = World(ground, 1)
  for k, weight in kilograms {
    _ = add_ball(edit world, weight, vec2(40 + F32(k) * 40, 120))
  }

  world
}

// Leaves a ball at its foot, as it is once another has been put on it and taken off again.
pub fn mark_foot(edit world: World, number: Size) {
  edit ball = world.balls[world.index_of(number)]
  ball.last_foot = ball.at
}

pub fn move_ball(edit world: World, number: Size, to: Vec2) -> Refusal? {
  expect world.lift(number) is none
  world.put_down(to)
}

// Pushes a ball until it has this many kilograms, and lets it come to rest.
pub fn grow(edit world: World, number: Size, kilograms: Int) {
  while world.ledger.spirals[number].snow < kilograms * 1000 {
    world.push(number, vec2(30, 0))
    world.step()
  }

  run_world(edit world, 3)
}

// Melts one ball alone, until it has no more than this many kilograms.
pub fn melt_down(edit world: World, number: Size, kilograms: Int) {
  k = world.index_of(number)
  while world.ledger.spirals[number].snow > kilograms * 1000 {
    world.thaw.melt(edit world.balls[k], edit world.ledger, world.yard, 1)
  }

  world.balls.retain(ball => not ball.spots.is_empty())
}

// Carries these balls to one place, from the bottom one up.
pub fn build_snowman(edit world: World, at: Vec2, balls: [Size] = [0, 1, 2]) {
  expect move_ball(edit world, balls[0], at) is none
  foot = world.disc(balls[0]).center
  for number in balls[1..] {
    expect move_ball(edit world, number, foot) is none and world.ledger.rests_on.has(number)
  }
}

// ## Things

// None of the yard's own leaves has this look, so a test can find this one again.
pub const leaf = Thing { kind: :maple_leaf, look: 60_000 }

pub const berry = Thing { kind: :berry, look: 1 }
pub const pebble_a = Thing { kind: :pebble, look: 1 }
pub const pebble_b = Thing { kind: :pebble, look: 2 }
pub const carrot = Thing { kind: :carrot, look: 1 }
pub const cone = Thing { kind: :cone, look: 1 }

// Two eyes and a nose, each with its offset from a head's center.
pub const face = [(pebble_a, vec2(-2, -2)), (pebble_b, vec2(2, -2)), (carrot, vec2(0, 1))]

// The middle of a cell by the bottom hedge, where a test lays out a thing that it needs.
pub const spare = vec2(150.5, 140.5)

pub fn add_thing(edit world: World, thing: Thing, at: Vec2) {
  world.ledger.scatter(world.yard.cell_at(at), thing)
}

// Puts a new thing on a ball, at an offset from its center.
pub fn dress(edit world: World, number: Size, thing: Thing, offset: Vec2) -> Refusal? {
  add_thing(edit world, thing, Vec2.zero())
  world.pick_up(0, 0)
  world.put_down(world.disc(number).center + offset)
}

pub fn put_face_on(edit world: World, number: Size) {
  for (thing, offset) in face { expect dress(edit world, number, thing, offset) is none }
}
