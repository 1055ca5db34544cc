// Snowmen that overlap, and the ball that's left at a snowman's foot.
import ./hand { Tool }
import ./session {
  Request, Session, builder, carry, center, drag, gap_between, is_as_before, press_at, run,
  world_of,
}
import ./world { build_snowman }

const behind = vec2(153, 48)

// Balls 0 and 1 stand behind a larger snowman.
fn with_a_snowman_behind() -> Session {
  var session = builder([60, 15, 200, 80, 20])
  build_snowman(edit world_of(edit session), behind, balls: [0, 1])
  build_snowman(edit world_of(edit session), vec2(150, 72), balls: [2, 3, 4])
  session
}

// A ball of 60 kg at its foot, behind a snowman. Its head was last carried to the open lawn.
fn with_a_ball_behind() -> Session {
  var session = with_a_snowman_behind()
  drag(edit session, center(session, 1), vec2(200, 40))
  session
}

test "a small snowman can be tapped behind a large one" {
  var session = builder([200, 80, 20, 4, 3, 2])
  build_snowman(edit world_of(edit session), vec2(150, 55), balls: [3, 4, 5])
  build_snowman(edit world_of(edit session), vec2(150, 70))
  for ball in 0..6 {
    disc = session.world.disc(ball)
    press_at(edit session, disc.center + vec2(disc.radius * 0.8, 0))
    session.handle(:release)
    expect session.slicer.ball == ball
  }
}

test "a snowman behind another stays where it is when its head is lifted" {
  var session = with_a_snowman_behind()
  before = copy session
  carry(edit session, center(session, 1), vec2(200, 40))
  expect session.world.ledger.load == :ball(1)
  for request in [Request.undo, :release] { session.handle(request) }
  run(edit session, 1)
  expect is_as_before(session, before)

  drag(edit session, center(session, 1), vec2(200, 40))
  expect session.world.ledger.is_lone(0) and center(session, 0) == behind
  drag(edit session, behind + vec2(4, -2), vec2(100, 40))
  expect (center(session, 0) - vec2(100, 40)).length() < 0.01
}

test "a ball stays at its foot through a tap, or an Undo of its own carry or of a head's in front" {
  var session = with_a_ball_behind()
  (before, grip) = (copy session, vec2(157, 46))
  (tool, from, to) = each(
    (Tool.roll, grip, grip),
    (Tool.build, grip, vec2(100, 40)),
    (Tool.build, center(session, 4), vec2(100, 40)),
  )
  session.handle(:choose(tool))
  drag(edit session, from, to)
  if tool == :build { session.handle(:undo) } else { expect session.slicer.ball == 0 }
  run(edit session, 1)
  expect is_as_before(session, before)
}

test "once it's pushed or knocked from its foot, a ball gives way like any other" {
  var session = with_a_ball_behind()
  session.handle(:choose(:roll))
  drag(edit session, each(vec2(157, 46), center(session, 1)), vec2(159, 44))
  expect center(session, 0) != behind
  for other in 2..5 { expect gap_between(session, 0, other) >= 0 }
}
