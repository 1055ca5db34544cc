import shading { vec2 }
import ./hand { Tool }
import ./session {
  Request, Session, builder, center, rested, run, with_a_ball, with_a_resting_ball, world_of,
}
import ./world { move_ball }

test "a tap on a ball slices it, and a drag doesn't" {
  var session = with_a_ball()
  moved = each(2, 30)
  session.handle(:press(vec2(560, 430)))
  session.handle(:point(vec2(560 + F32(moved), 430)))
  session.handle(:release)
  expect session.slicer.is_open == (moved == 2)
}

test "a tap on the side of a ball doesn't roll it" {
  var session = with_a_ball()
  run(edit session, 3)
  before = copy session.world.balls[2]
  session.handle(:press(vec2(577, 430)))
  for _ in 0..7 { session.step() }
  session.handle(:release)
  run(edit session, 2)
  expect session.slicer.is_open and session.world.balls[2].at == before.at
}

test "any tap on a resting ball slices it as it was" (aim: (i8, i8), wobbles: List<(i8, i8)>) {
  set_time_limit(5m)
  var session = with_a_ball()
  run(edit session, 3)
  before = copy session.world.balls[2]

  // The aim may be a near miss, and the finger wobbles by up to four pixels each way.
  off_center = vec2(F32(aim.0), F32(aim.1)) / 128 * (before.radius + 3.9) * 0.7
  pressed = session.layout().to_window(before.at + off_center)
  session.handle(:press(pressed))
  for (x, y) in wobbles {
    session.handle(:point(pressed + vec2(F32(x), F32(y)) / 32))
    session.step()
  }

  session.handle(:release)
  expect session.slicer.is_open and session.slicer.ball == 2
  expect session.world.balls[2] == before
}

test "a tap slices the ball that's tapped, which stays open while others roll" {
  var session = with_a_ball()
  for number in [0, 2] {
    tapped = session.layout().to_window(session.world.balls[number].at)
    session.handle(:press(tapped))
    session.handle(:release)
    expect session.slicer.ball == number
  }

  run(edit session, 12)
  expect session.world.balls.any(ball => ball.is_rolling())
  expect session.slicer.is_open and session.slicer.ball == 2
}

test "a press on the plate opens it, and packs no ball under it" {
  var session = with_a_ball()
  count = session.world.balls.size
  session.handle(:press(session.layout().plate().center))
  expect session.slicer.is_open and session.world.balls.size == count
}

// ## Second taps

// Clicks for 80 ms, and then lets this many steps pass.
fn click(edit session: Session, at: Vec2, pause: Int) {
  session.handle(:press(at))
  for _ in 0..5 { session.step() }
  session.handle(:release)
  for _ in 0..pause { session.step() }
}

test "a double click slices the ball that was clicked or on the plate, and adds nothing" {
  var session = with_a_resting_ball()
  (before, plate) = (copy session.world, session.layout().plate().center)
  (tool, at) = each((Tool.roll, rested), (Tool.roll, plate), (Tool.scatter, plate))
  session.handle(:choose(tool))
  click(edit session, at, each(3, 9, 12, 24))
  click(edit session, at, 60)
  expect session.slicer.is_open and session.slicer.ball == 2
  expect session.world.balls[2..] == before.balls[2..]
  expect session.world.ledger.scattered == before.ledger.scattered
}

test "a tap that's later or elsewhere counts as usual, and so does a drag from the same place" {
  var session = builder([36, 5])
  run(edit session, 1)
  first = session.layout().to_window(center(session, 0))
  (pause, off, slide) = each((31, 0, 0), (10, 20, 0), (10, 0, 20))
  click(edit session, first, pause)
  session.handle(:choose(:scatter))
  known = session.world.ledger.scattered.size
  session.handle(:press(first + vec2(F32(off), 0)))
  session.handle(:point(first + vec2(F32(off + slide), 0)))
  expect session.world.ledger.scattered.size == known + 1
}

test "the Slice button closes the slice after half a second, and the key closes it at once" {
  var session = builder([36])
  session.handle(:click_slice_button)
  (pause, request, stays_open) = each(
    (30, Request.click_slice_button, true),
    (31, Request.click_slice_button, false),
    (0, Request.toggle_slice, false),
  )
  for _ in 0..pause { session.step() }
  session.handle(request)
  expect session.slicer.is_open == stays_open
}

// In steps, up to half a second.
type Pause = Int where 0 <= it <= 30

test "with any tool, a second tap in the same place leaves everything as one tap does" (
  place: (u8, u8),
  on_plate: Bool,
  is_phone: Bool,
  tool: Tool,
  pause: Pause,
  slip: (i8, i8),
) {
  set_time_limit(5m)
  var once = builder([36, 5], window: if is_phone { vec2(320, 568) } else { vec2(1200, 750) })
  _ = move_ball(
    edit world_of(edit once),
    0,
    once.world.yard.size() * vec2(F32(place.0), F32(place.1)) / 255,
  )
  run(edit once, 1)
  if on_plate or tool == :roll { once.handle(:choose(tool)) }
  at = if on_plate {
    once.layout().plate().center
  } else {
    once.layout().to_window(center(once, 0))
  }

  click(edit once, at, pause)
  expect once.slicer.is_open
  once.handle(:choose(tool))

  // The finger lands up to five pixels off each way, and slides as far again.
  var twice = copy once
  off = vec2(F32(slip.0), F32(slip.1)) / 26
  for request in [Request.press(at + off), :point(at + off * 2), :release] {
    twice.handle(request)
    for _ in 0..10 { twice.step() }
  }

  for _ in 0..30 { once.step() }
  expect twice.slicer.is_open and twice.slicer.ball == once.slicer.ball
  expect twice.world.balls == once.world.balls and twice.world.ledger == once.world.ledger
}
