import shading { direction }
import ./hand { Tool }
import ./lawns { lawn }
import ./readout { Readout }
import ./rules/cell { Thing }
import ./session { Request, builder, carry, center, drag, hint, press_at, run, world_of }
import ./world { build_snowman, dress, move_ball, run_world, with_balls }

// The gap between a ball and the nearest other.
fn gap_round(world: World, number: Size) -> F32 {
  others = world.discs().filter(((other, _)) => other != number)
  others.map(((_, disc)) => -disc.overlap(world.disc(number))).min()
    else panic("it's the only ball")
}

test "a carried ball peels nothing and shoves nothing, and lands where it's let go" {
  var world = with_balls([200, 80, 20])
  before = copy world
  expect world.lift(0) is none
  for x in 40..170 {
    world.carry(vec2(F32(x), 120))
    world.step()
  }

  expect world.put_down(vec2(170, 120)) is none
  run_world(edit world, 1)
  expect world.ledger.spirals == before.ledger.spirals and world.balls[1..] == before.balls[1..]
  expect world.balls[0].at == vec2(170, 120) and world.ledger.is_lone(0)
}

test "a ball that's let go beyond the hedge lands just inside it" {
  var world = with_balls([80])
  expect move_ball(edit world, 0, vec2(-50, 60)) is none
  expect world.balls[0].at == vec2(world.balls[0].radius, 60)
}

test "a ball is over another if they would overlap, so landing never shoves one" {
  var world = with_balls([200, 80])
  apart = F32(each(0, 18, 20))
  expect move_ball(edit world, 1, vec2(40 + apart, 120)) is none
  run_world(edit world, 1)
  expect world.ledger.is_built_on(0) == (apart < 20) and world.balls[0].at == vec2(40, 120)
}

test "wherever a snowman stands, a fourth ball lands beside it, just as was shown" {
  var world = with_balls([200, 80, 20, each(5, 300)])
  build_snowman(edit world, vec2(F32(each(0, 100, 200)), F32(each(0, 60, 150))))
  hand = world.disc(each(0, 2)).center - vec2(0, 3)
  expect world.lift(3) is none
  shown = Landing.of(world, hand)
  expect world.put_down(hand) == :stacking(:too_tall)
  run_world(edit world, 1)
  expect shown == Landing { place: world.disc(3), refusal: :stacking(:too_tall) }
  expect 0 < gap_round(world, 3) < 4
  expect (world.balls[3].at.y - world.balls[0].at.y).abs() < 2
  expect lawn.keep_inside(world.balls[3].at, world.balls[3].radius) == world.balls[3].at
}

test "a ball of 400 kg gives way to a snowman, from any side and against the hedge" {
  var world = with_balls([200, 80, 20, 400])
  build_snowman(edit world, each(vec2(100, 70), vec2(180, 20)))
  (before, foot) = (copy world, world.balls[0].at)
  _ = move_ball(edit world, 3, foot + direction(F32(each(0..8)) * 0.7854) * 50)
  var nearest: F32 = 99
  for _ in 0..180 {
    for number in 0..3 { world.push(number, vec2(50, 0)) }
    world.push(3, (foot - world.balls[3].at) * 6)
    world.step()
    nearest = min(nearest, gap_round(world, 3))
  }

  expect 0 <= nearest < 0.5
  expect world.balls[..3] == before.balls[..3]
  expect world.ledger.spirals[..3] == before.ledger.spirals[..3]
}

test "a small ball isn't lost behind a snowman that's built in front of it" {
  var world = with_balls([200, 80, 20, 5])
  expect move_ball(edit world, 3, vec2(100, 55)) is none
  build_snowman(edit world, vec2(100, 70))
  spirals = copy world.ledger.spirals
  run_world(edit world, 1)
  expect 0 <= gap_round(world, 3) < 2 and world.ledger.spirals == spirals
}

test "a child lets go of a ball that's lifted or built on" {
  var world = with_balls([1])
  world.let_children_in()
  run_world(edit world, 2)
  :rolling(number, _) = world.children[0].errand else panic("the child should be rolling by now")
  expect move_ball(edit world, each(0, number), world.disc(number).center) is none
  expect world.children.map(one => one.errand is :resting) == [true, false]
}

test "a carried ball doesn't shove a child" {
  var world = with_balls([200])
  world.let_children_in()
  world.begin(:snowfall)
  run_world(edit world, 5)
  expect world.lift(0) is none and world.children[0].errand is :walking
  var untouched = copy world
  world.carry(world.children[0].at + vec2(3, 3))
  world.step()
  untouched.step()
  expect world.children == untouched.children
}

test "a hat that misses a head over the top hedge isn't lost under the snowman" {
  var world = with_balls([200, 80, 20])
  build_snowman(edit world, vec2(100, 0))
  hat = Thing { kind: :pot, look: 60_000 }
  expect dress(edit world, 2, hat, vec2(0, -9)) is none
  fell = world.ledger.cells.find_where(cell => cell.things.has(hat)) else panic("it was worn")
  expect 1 < world.disc(0).distance_to(lawn.center_of(fell)) < 6
}

// ## With the player's hand

test "three balls stack without a track, and a fourth is refused" {
  var session = builder([200, 80, 20, 5])
  (before, foot) = (copy session, center(session, 0))
  expect hint(session) == "Drag a ball onto a heavier one, or a thing onto a ball."
  for ball in [1, 2] {
    carry(edit session, center(session, ball), foot)
    expect hint(session) == "Let go to put it on the ball."
    expect Readout.of(session).tally == Readout.of(before).tally
    session.handle(:release)
  }

  drag(edit session, center(session, 3), center(session, 2))
  expect hint(session) == "Three balls is the most, so this one lands beside."
  (now, was) = (session.world.ledger, before.world.ledger)
  expect now.rests_on == Map.of_pairs([(1, 0), (2, 1)]) and now.is_lone(3)
  expect now.spirals == was.spirals and session.world.prints.all.is_empty()
  expect now.cells.map(cell => cell.snow) == was.cells.map(cell => cell.snow)
}

test "a ball that's too heavy is said to be, before and after it lands, until the next command" {
  var session = builder([200, 80, 20])
  drag(edit session, center(session, 2), center(session, 0))
  carry(edit session, center(session, 1), center(session, 0))
  expect hint(session) == "Too heavy to go on top, so it lands beside."
  session.handle(each(Request.release, Request.choose(:scatter)))
  session.handle(:release)
  expect hint(session) == "Too heavy to go on top, so it lands beside."
  expect session.world.ledger.is_lone(1)
  session.handle(:toggle_slice)
  expect hint(session) == "Point at the spiral to see where that snow lay."
}

test "a snowman doesn't roll until it has been taken apart from the top" {
  var session = builder([200, 80, 20])
  build_snowman(edit world_of(edit session), vec2(150, 70))
  before = copy session.world.balls
  session.handle(:choose(:roll))
  for ball in 0..3 {
    carry(edit session, center(session, ball), vec2(200, 60))
    expect hint(session) == "A snowman won't roll. Take it apart with Build."
    session.handle(:release)
  }

  session.handle(:choose(:build))
  drag(edit session, center(session, 1), vec2(200, 60))
  expect hint(session) == "Another ball rests on that. Take the top one first."
  expect session.world.balls == before

  drag(edit session, center(session, 2), vec2(100, 30))
  drag(edit session, center(session, 1), vec2(100, 60))
  session.handle(:choose(:roll))
  drag(edit session, center(session, 0), vec2(200, 70))
  expect center(session, 0).x > 160 and session.world.balls[0].radius > before[0].radius
}

test "a tap with Roll or Build slices any ball of a snowman, and moves nothing" {
  var session = builder([200, 80, 20])
  build_snowman(edit world_of(edit session), vec2(150, 70))
  (before, ball) = (copy session.world, each(0..3))
  session.handle(:choose(each(Tool.roll, Tool.build)))
  drag(edit session, center(session, ball) + 2, center(session, ball) + 2.8)
  expect session.slicer.is_open and session.slicer.ball == ball
  expect session.world.balls == before.balls
  expect session.world.ledger.rests_on == before.ledger.rests_on
}

test "a drag that's over within one frame still carries its ball" {
  var session = builder([200, 80])
  press_at(edit session, center(session, 1))
  session.handle(:point(session.layout().to_window(center(session, 0))))
  session.handle(:release)
  expect session.world.ledger.is_built_on(0)
}

test "changing tool puts a ball down, and choosing Build again doesn't" {
  var session = builder([80])
  carry(edit session, center(session, 0), vec2(150, 70))
  expect hint(session) == "Let go to put it on the lawn."
  tool = each(Tool.build, Tool.roll, Tool.pour(:sky))
  session.handle(:choose(tool))
  expect session.world.ledger.is_lone(0) == (tool != :build)
}

test "a ball melts away in the hand, whether it's carried or only pressed" {
  var session = builder([5])
  carry(edit session, center(session, 0), center(session, 0) + F32(each(0, 20)))
  session.handle(:begin(:thaw))
  run(edit session, 25)
  session.handle(:point(vec2(600, 300)))
  session.step()
  expect session.world.balls.is_empty()
  expect hint(session) == "Your hand is empty. Start on a ball or a thing."
}
