import shading { direction, vec2 }
import ./lawns { lawn }
import ./rules/cell { Thing }
import ./world { build_snowman, dress, move_ball, run_world, with_balls }

// The gap between a ball and the nearest other, as they're shown.
fn gap_round(world: World, number: Size) -> F32 {
  others = world.discs().filter(((other, _)) => other != number)
  others.map(((_, disc)) => -disc.overlap(world.disc(number))).min()
    else panic("it's the only ball")
}

test "a carried ball peels nothing and shoves nothing, and lands where it's let go" {
  var world = with_balls([200, 80, 20])
  before = copy world
  expect world.lift(0) is none
  for x in 40..170 {
    world.carry(vec2(F32(x), 120))
    world.step()
  }

  expect world.put_down(vec2(170, 120)) is none
  run_world(edit world, 1)
  expect world.ledger.spirals == before.ledger.spirals and world.balls[1..] == before.balls[1..]
  expect world.balls[0].at == vec2(170, 120) and world.ledger.is_lone(0)
}

test "a ball that's let go beyond the hedge lands just inside it" {
  var world = with_balls([80])
  expect move_ball(edit world, 0, vec2(-50, 60)) is none
  expect world.balls[0].at == vec2(world.balls[0].radius, 60)
}

test "a ball is over another if they would overlap, so landing never shoves one" {
  var world = with_balls([200, 80])
  apart = F32(each(0, 18, 20))
  expect move_ball(edit world, 1, vec2(40 + apart, 120)) is none
  run_world(edit world, 1)
  expect world.ledger.is_built_on(0) == (apart < 20) and world.balls[0].at == vec2(40, 120)
}

test "wherever a snowman stands, a fourth ball lands beside it, just as was shown" {
  var world = with_balls([200, 80, 20, each(5, 300)])
  build_snowman(edit world, vec2(F32(each(0, 100, 200)), F32(each(0, 60, 150))))
  hand = world.disc(each(0, 2)).center - vec2(0, 3)
  expect world.lift(3) is none
  shown = Landing.of(world, hand)
  expect world.put_down(hand) == :too_tall
  run_world(edit world, 1)
  expect shown == Landing { place: world.disc(3), refusal: :too_tall }
  expect 0 < gap_round(world, 3) < 4
  expect (world.balls[3].at.y - world.balls[0].at.y).abs() < 2
  expect lawn.keep_inside(world.balls[3].at, world.balls[3].radius) == world.balls[3].at
}

test "a ball of 400 kg gives way to a snowman, from any side and against the hedge" {
  var world = with_balls([200, 80, 20, 400])
  build_snowman(edit world, each(vec2(100, 70), vec2(180, 20)))
  (before, foot) = (copy world, world.balls[0].at)
  _ = move_ball(edit world, 3, foot + direction(F32(each(0..8)) * 0.7854) * 50)
  var nearest: F32 = 99
  for _ in 0..180 {
    for number in 0..3 { world.push(number, vec2(50, 0)) }
    world.push(3, (foot - world.balls[3].at) * 6)
    world.step()
    nearest = min(nearest, gap_round(world, 3))
  }

  expect 0 <= nearest < 0.5
  expect world.balls[..3] == before.balls[..3]
  expect world.ledger.spirals[..3] == before.ledger.spirals[..3]
}

test "a small ball isn't lost behind a snowman that's built in front of it" {
  var world = with_balls([200, 80, 20, 5])
  expect move_ball(edit world, 3, vec2(100, 55)) is none
  build_snowman(edit world, vec2(100, 70))
  spirals = copy world.ledger.spirals
  run_world(edit world, 1)
  expect 0 <= gap_round(world, 3) < 2 and world.ledger.spirals == spirals
}

test "a child lets go of a ball that's lifted or built on" {
  var world = with_balls([1])
  world.let_children_in()
  run_world(edit world, 2)
  :rolling(number, _) = world.children[0].errand else panic("the child should be rolling by now")
  expect move_ball(edit world, each(0, number), world.disc(number).center) is none
  expect world.children.map(one => one.errand is :resting) == [true, false]
}

test "a carried ball doesn't shove a child" {
  var world = with_balls([200])
  world.let_children_in()
  world.begin(:snowfall)
  run_world(edit world, 5)
  expect world.lift(0) is none and world.children[0].errand is :walking
  var untouched = copy world
  world.carry(world.children[0].at + vec2(3, 3))
  world.step()
  untouched.step()
  expect world.children == untouched.children
}

test "a hat that misses a head over the top hedge isn't lost under the snowman" {
  var world = with_balls([200, 80, 20])
  build_snowman(edit world, vec2(100, 0))
  hat = Thing { kind: :pot, look: 60_000 }
  expect dress(edit world, 2, hat, vec2(0, -9)) is none
  fell = world.ledger.cells.find_where(cell => cell.things.has(hat)) else panic("it was worn")
  expect 1 < world.disc(0).distance_to(lawn.center_of(fell)) < 6
}
