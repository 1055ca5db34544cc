import shading { vec2 }
import ./session {
  Request, Session, builder, builder_with, carry_by_keys, center, drag, reach_for, run, with_a_ball,
  world_of,
}
import ./world { add_thing, build_snowman, carrot, middle, move_ball, spare }

test "one arrow key after another pushes the same ball, until it's left" {
  var session = Session(vec2(800, 500), 1), pushed = List<Size?>()
  pause = each(0, 1)
  for toward in [vec2(1, 0), vec2(0, -1), vec2(-1, 0)] {
    session.handle(:steer(toward))
    run(edit session, 1)
    pushed.push(session.hand.held)
    session.handle(:steer(none))
    run(edit session, pause)
  }

  expect pushed.all(number => number == 2)

  session.handle(:leave_ball)
  session.handle(:steer(vec2(-1, 0)))
  run(edit session, 1)
  expect session.hand.held is some(other) and other != 2
}

test "with Shift and any tool, the hand goes anywhere and touches nothing" (
  tool: Tool,
  x: u8,
  y: u8,
) {
  set_time_limit(5m)
  var session = Session(vec2(800, 500), 1), untouched = copy session
  session.handle(:choose(tool))
  reach_for(edit session, vec2(F32(x), F32(y)) / 255 * session.world.yard.size())
  while untouched.world.time < session.world.time { untouched.step() }
  expect session.world.ledger == untouched.world.ledger
}

test "the keys can go back to an earlier ball, slice it as it is, and roll it on" {
  var session = with_a_ball()
  reach_for(edit session, vec2(50, 135))
  session.handle(:steer(vec2(-1, 0)))
  run(edit session, 1)
  expect session.hand.held == 3

  earlier = copy session.world.balls[2]
  reach_for(edit session, earlier.at)
  session.handle(:toggle_slice)
  run(edit session, 1)
  expect session.slicer.is_open and session.slicer.ball == 2 and session.world.balls[2] == earlier
  session.handle(:steer(vec2(1, 0)))
  session.step()
  expect session.hand.held == 2
}

test "choosing a paint with an arrow key down lets go of the ball, and paints on" {
  var session = Session(vec2(800, 500), 1)
  session.handle(:steer(vec2(1, 0)))
  run(edit session, 1)
  session.handle(:choose(:pour(:sky)))
  run(edit session, 2)
  expect session.hand.at.x > session.world.balls[2].at.x + 50
  expect session.hand.held is none
}

test "once the player's ball has melted, the arrows don't take a child's in its place" {
  var session = Session(vec2(800, 500), 1)
  session.handle(:press(session.layout().to_window(session.world.balls[0].at)))
  session.handle(:release)
  session.handle(:begin(:thaw))
  while not session.world.balls.is_empty() { session.step() }
  session.handle(:begin(:snowfall))
  while session.world.balls.size < 2 { session.step() }

  session.handle(:point(vec2(400, 430)))
  session.handle(:steer(vec2(1, 0)))
  session.step()
  expect session.world.children.all(child => child.errand is :rolling(_, _))
  expect session.hand.held == 2
}

test "once the last ball that was rolled is in a snowman, the arrows start another" {
  var session = builder([200, 80])
  session.handle(:choose(:roll))
  drag(edit session, center(session, 1), vec2(90, 120))
  session.handle(:choose(:build))
  drag(edit session, center(session, 1), center(session, 0))
  for request in [Request.choose(:roll), :point(vec2(800, 300)), :steer(vec2(1, 0))] {
    session.handle(request)
  }

  session.step()
  expect session.hand.held == 2
}

// ## Carrying

test "the keys alone build a snowman, and slice each of its balls" {
  var session = builder([200, 80, 20], window: each(vec2(1200, 750), vec2(320, 568)))
  for ball in [1, 2] {
    carry_by_keys(edit session, center(session, ball), center(session, 0))
  }

  expect session.world.ledger.rests_on == Map.of_pairs([(1, 0), (2, 1)])
  for ball in 0..3 {
    reach_for(edit session, center(session, ball))
    session.handle(:toggle_slice)
    run(edit session, 1)
    expect session.slicer.is_open and session.slicer.ball == ball
    session.handle(:close_slice)
  }
}

test "the keys reach a head that's over the top hedge" {
  var session = builder([200, 80, 20])
  build_snowman(edit world_of(edit session), vec2(150, 0))
  add_thing(edit world_of(edit session), carrot, spare)
  carry_by_keys(edit session, spare, center(session, 2))
  expect center(session, 2).y < -10 and session.world.ledger.spirals[2].worn == 1
}

test "Shift puts a carried ball down, and the empty hand goes on" {
  var session = builder_with([(40, vec2(200, 120))])
  session.handle(:point(session.layout().to_window(vec2(200, 120))))
  session.handle(:steer(vec2(-1, 0)))
  run(edit session, 1)
  carried_to = center(session, 0)
  session.handle(:shift(true))
  run(edit session, 1)
  expect session.world.ledger.is_lone(0) and center(session, 0) == carried_to
  expect (carried_to - vec2(164, 120)).length() < 0.01
  expect (session.hand.at - vec2(128, 120)).length() < 0.01
  for request in [Request.steer(none), :shift(false), :undo] { session.handle(request) }
  expect center(session, 0) == vec2(200, 120)
}

// Holds Left, presses Right, and lets go of Left a twentieth of a second later.
fn turn_back(edit session: Session, steps_left: Int) {
  session.handle(:steer(vec2(-1, 0)))
  for _ in 0..steps_left { session.step() }
  (turned_at, load) = (session.hand.at, session.world.ledger.load)
  session.handle(:steer(Vec2.zero()))
  for _ in 0..3 { session.step() }
  expect session.hand.at == turned_at and session.world.ledger.load == load
  session.handle(:steer(vec2(1, 0)))
  for _ in 0..30 { session.step() }
}

test "a ball that turned back by the arrows is undone to where it began" {
  var session = builder_with([(40, vec2(200, 120))])
  reach_for(edit session, center(session, 0))
  turn_back(edit session, 180)
  for request in [Request.steer(none), :undo] { session.handle(request) }
  expect center(session, 0) == vec2(200, 120)
}

test "a hand that turns back over a snowman keeps its own ball" {
  var session = builder([200, 80, 20, 10])
  build_snowman(edit world_of(edit session), middle)
  expect move_ball(edit world_of(edit session), 3, center(session, 2) + vec2(36, 0)) is none
  reach_for(edit session, center(session, 3))
  turn_back(edit session, 60)
  expect session.world.ledger.load == :ball(3)
  expect session.world.ledger.rests_on == Map.of_pairs([(1, 0), (2, 1)])
}

test "arrows that cancel each other neither roll, scatter nor pour" (tool: Tool) {
  var session = builder([])
  for request in [Request.choose(tool), :point(vec2(800, 300)), :steer(vec2(1, 0))] {
    session.handle(request)
  }

  session.step()
  session.handle(:steer(Vec2.zero()))
  expect session.hand.is_pressed == (tool == :build)
}
