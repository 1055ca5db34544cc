import ../readout { Readout }
import ../session { Session, builder_with, carry, center, drag, gap_between, outfit, run, world_of }
import ../world {
  add_ball, build_snowman, carrot, dress, grow, move_ball, put_face_on, run_world, with_balls,
}
import ./origin { Origin }

test "a ball that has outgrown its place by the hedge lands inside it, and peels nothing" {
  var world = with_balls([5])
  for to in [vec2(150, 150), vec2(100, 60)] { expect move_ball(edit world, 0, to) is none }
  grow(edit world, 0, 40)
  spirals = copy world.ledger.spirals
  expect world.undo().refusal is none
  run_world(edit world, 1)
  expect world.balls[0].at == vec2(150, 150 - world.balls[0].radius)
  expect world.ledger.spirals == spirals
}

test "a ball that goes back stops rolling, and one that has taken its place gives way" {
  var world = with_balls([80])
  expect move_ball(edit world, 0, vec2(100, 60)) is none
  other = add_ball(edit world, 5, vec2(43, 120), source: vec2(150, 120))
  world.push(0, vec2(30, 0))
  expect world.undo().refusal is none
  expect world.balls[0].at == vec2(40, 120) and world.balls[0].velocity == Vec2.zero()
  run_world(edit world, 2)
  expect world.disc(0).overlap(world.disc(other)) <= 0
}

test "a ball that has outgrown its place by a snowman lands on the nearest clear lawn" {
  var world = with_balls([200, 80, 20, 5])
  build_snowman(edit world, vec2(120, 60))
  neighbor = add_ball(edit world, 5, vec2(143, 60), source: vec2(180, 20))
  for to in [vec2(135.5, 60), vec2(100, 100)] { expect move_ball(edit world, 3, to) is none }
  grow(edit world, 3, 40)
  before = copy world
  expect world.undo().refusal is none
  run_world(edit world, 2)
  expect world.ledger.spirals == before.ledger.spirals
    and world.balls[neighbor] == before.balls[neighbor]
  expect (world.balls[3].at - vec2(135.5, 60)).length() < 12
  expect world.discs().all(((other, disc)) => other == 3 or disc.overlap(world.disc(3)) <= 0)
}

test "on a lawn that has filled up with small balls, a large one goes back and none gathers" {
  set_time_limit(5m)
  var world = with_balls([200])
  expect move_ball(edit world, 0, vec2(130, 70)) is none and world.lift(0) is none
  for k in 0..500 {
    _ = world.pack(vec2(60 + F32(k % 25) * 5.6, 20 + F32(k / 25) * 5.6))
  }

  run_world(edit world, 5)
  before = copy world
  expect world.balls.size > 400 and world.balls.all(ball => ball.velocity == Vec2.zero())
  expect world.undo().refusal is none
  run_world(edit world, 1)
  expect world.balls[0].at == vec2(130, 70) and world.ledger.spirals == before.ledger.spirals
}

test "a ball that's coasting toward the one that goes back stops, and one that will miss goes on" {
  var world = with_balls([20])
  coasting = add_ball(edit world, 80, vec2(100, 60))
  for to in [vec2(135, F32(each(60, 100))), vec2(40, 120)] {
    expect move_ball(edit world, 0, to) is none
  }

  for _ in 0..30 {
    world.push(coasting, vec2(100, 0))
    world.step()
  }

  expect world.undo().refusal is none and world.disc(0).overlap(world.disc(coasting)) < -1
  undone = copy world
  run_world(edit world, 3)
  expect world.balls[0] == undone.balls[0]
  expect (world.balls[coasting] == undone.balls[coasting]) == (world.balls[0].at.y == 60)
}

test "a child lets go of a ball that makes room for another" {
  var world = with_balls([200])
  world.let_children_in()
  run_world(edit world, 2)
  :rolling(number, _) = world.children[0].errand else panic("the child should be rolling by now")
  ahead = world.disc(number).center + world.children[0].heading * 22
  expect move_ball(edit world, 0, ahead) is none and world.lift(0) is none
  run_world(edit world, 2)
  expect world.undo().refusal is none and world.children[0].errand is :resting
  undone = copy world
  run_world(edit world, 2)
  for ball in [0, number] { expect world.ball(ball) == undone.ball(ball) }
}

// ## With the player's hand

test "a dressed head that's stacked and undone at once isn't knocked away by its neighbor" {
  var session = builder_with([(200, vec2(200, 100)), (80, vec2(207, 81)), (20, vec2(218, 72))])
  put_face_on(edit world_of(edit session), 2)
  before = copy session
  carry(edit session, center(session, 2) + vec2(-3, 3), center(session, 0))
  session.handle(:release)
  session.step()
  expect session.world.ledger.is_built_on(0)
  session.handle(:undo)
  run(edit session, 4)
  expect center(session, 2) == vec2(218, 72) and outfit(session, 2) == outfit(before, 2)
  for (one, other) in [(0, 1), (0, 2), (1, 2)] { expect gap_between(session, one, other) >= 0 }
  expect Readout.of(session).tally == Readout.of(before).tally
}

test "a ball that was rolled into another's place moves just clear, even from under the pointer" {
  var session = builder_with([(80, vec2(130, 100)), (200, vec2(115, 75))])
  drag(edit session, center(session, 0), vec2(200, 60))
  session.handle(:choose(:roll))
  carry(edit session, center(session, 1), vec2(129.5, 100))
  run(edit session, 6)
  if each(true, false) { session.handle(:release) }
  run(edit session, 2)
  expect (center(session, 1) - vec2(129.5, 100)).length() < 0.1
  spirals = copy session.world.ledger.spirals
  session.handle(:undo)
  run(edit session, 4)
  expect center(session, 0) == vec2(130, 100) and 0 <= gap_between(session, 0, 1) < 2
  expect session.world.ledger.spirals == spirals
}

// A ball, and a place within 32 cells of the crowd's middle.
data Nudge { ball: u8, x: i8, y: i8 }
type Nudges = List<Nudge> where it.size <= 3

fn Nudge.number(self) -> Size { Int(@ball) % 5 }

fn Nudge.place(self, crowd: Vec2) -> Vec2 { crowd + vec2(F32(@x), F32(@y)) / 4 }

// Five dressed balls that almost touch, on damp snow.
fn with_a_crowd(crowd: Vec2) -> Session {
  var session = builder_with(
    [(200, 0, 0), (80, -7, -19), (20, -18, -28), (40, -19, 0), (5, 8, -13)].map(
      ((kilograms, x, y)) => (kilograms, crowd + vec2(F32(x), F32(y)))
    )
  )
  for ball in 0..5 {
    expect dress(edit world_of(edit session), ball, carrot, Vec2.zero()) is none
  }

  session
}

fn carried_ball(origin: Origin?) -> Size? {
  if origin is some(:lawn(ball, _) | :snowman(ball, _)) { ball } else { none }
}

test "however the balls were carried and rolled, Undo flings none, and none gathers anything" (
  is_in_corner: Bool,
  earlier: Nudges,
  last: Nudge,
  rolls: Nudges,
) {
  set_time_limit(5m)
  crowd = if is_in_corner { vec2(240, 138) } else { vec2(180, 90) }
  var session = with_a_crowd(crowd)
  for nudge in earlier + [last] {
    run(edit session, 3)
    if session.world.ledger.is_built_on(nudge.number()) { continue }
    _ = move_ball(edit world_of(edit session), nudge.number(), nudge.place(crowd))
  }

  for nudge in rolls {
    for _ in 0..60 {
      world_of(edit session)
        .push(nudge.number(), (nudge.place(crowd) - center(session, nudge.number())) * 6)
      session.step()
    }
  }

  // What a ball gathers as it coasts to a stop isn't Undo's doing.
  run(edit session, 1)
  for _ in 0..30 {
    if session.world.balls.any(ball => ball.velocity != Vec2.zero()) { run(edit session, 1) }
  }

  before = copy session.world
  session.handle(:undo)
  if session.hand.refusal is not none { return }
  undone = copy session.world
  run(edit session, 1)
  (world, ledger) = (session.world, session.world.ledger)
  expect ledger.spirals == before.ledger.spirals and world.discs() == undone.discs()
  for (number, disc) in world.discs() {
    expect (world.yard.keep_inside(disc.center, disc.radius) - disc.center).length() < 0.01
      or not ledger.is_lone(number)

    // One that makes room goes no farther than it must.
    if disc != before.disc(number) and number != carried_ball(before.origin) {
      expect world.discs().any(((other, its)) => other != number and its.overlap(disc) > -2)
    }
  }

  // Only a snowman may keep a ball from its place.
  if before.origin is some(:lawn(number, place)) {
    radius = world.disc(number).radius
    home = Disc { center: world.yard.keep_inside(place.center, radius), radius }
    expect (center(session, number) - home.center).length() < 0.01
      or world.discs().any(((other, its)) => ledger.is_in_snowman(other) and its.overlap(home) > 0)
  }
}
