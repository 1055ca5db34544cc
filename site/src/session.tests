import ./slice { band_width, place_of }

fn run(edit session: Session, seconds: Int) {
  for _ in 0..seconds * 60 { session.step() }
}

fn with_a_ball() -> Session {
  var session = Session(vec2(800, 500), 1)
  session.handle(:press(vec2(300, 430)))
  session.handle(:point(vec2(560, 430)))
  run(edit session, 3)
  session.handle(:release)
  session
}

test "a tap on a ball slices it, and a drag doesn't" {
  var session = with_a_ball()
  moved = each(2, 30)
  session.handle(:press(vec2(560, 430)))
  session.handle(:point(vec2(560 + F32(moved), 430)))
  session.handle(:release)
  expect session.slicer.is_open == (moved == 2)
}

test "a tap on the side of a ball doesn't roll it" {
  var session = with_a_ball()
  run(edit session, 3)
  before = copy session.world.balls[2]
  session.handle(:press(vec2(577, 430)))
  for _ in 0..7 { session.step() }
  session.handle(:release)
  run(edit session, 2)
  expect session.slicer.is_open and session.world.balls[2].at == before.at
}

test "any tap on a resting ball slices it as it was" (aim: (i8, i8), wobbles: List<(i8, i8)>) {
  set_time_limit(5m)
  var session = with_a_ball()
  run(edit session, 3)
  before = copy session.world.balls[2]

  // The aim may be a near miss, and the finger wobbles by up to four pixels each way.
  off_center = vec2(F32(aim.0), F32(aim.1)) / 128 * (before.radius + 3.9) * 0.7
  pressed = session.layout().to_window(before.at + off_center)
  session.handle(:press(pressed))
  for (x, y) in wobbles {
    session.handle(:point(pressed + vec2(F32(x), F32(y)) / 32))
    session.step()
  }

  session.handle(:release)
  expect session.slicer.is_open and session.slicer.ball == 2
  expect session.world.balls[2] == before
}

test "a tap slices the ball that's tapped, which stays open while others roll" {
  var session = with_a_ball()
  for number in [0, 2] {
    tapped = session.layout().to_window(session.world.balls[number].at)
    session.handle(:press(tapped))
    session.handle(:release)
    expect session.slicer.ball == number
  }

  run(edit session, 12)
  expect session.world.balls.any(ball => ball.is_rolling())
  expect session.slicer.is_open and session.slicer.ball == 2
}

test "the bead goes to the point of the spiral that's pointed at" {
  var session = with_a_ball()
  session.handle(:toggle_slice)
  run(edit session, 1)
  scale = session.layout().slice_scale(session.world.balls[2].radius)
  for k in 1..=10 {
    along = F32(k) * 0.6
    session.handle(:point(session.layout().plate().center + place_of(along) * scale))
    session.step()
    expect session.slicer.bead.is_near(along, 0.001)
  }
}

test "the spiral's round tip is the end of the journey, and beyond it is the turn before" {
  var session = with_a_ball()
  session.handle(:toggle_slice)
  run(edit session, 1)
  end = session.world.balls[2].radius
  scale = session.layout().slice_scale(end)

  // These are a third of a cell and several cells along the band.
  for (past, found) in [(end + 0.01, end), (end + 0.2, end + 0.2 - band_width)] {
    session.handle(:point(session.layout().plate().center + place_of(past) * scale))
    session.step()
    expect session.slicer.bead.is_near(found, 0.001)
  }
}

test "the thaw waits for someone who's tracing a slice" {
  var session = with_a_ball()
  session.handle(:toggle_slice)
  for k in 0..110 {
    session.handle(:point(session.layout().open_plate().center + F32(k % 50)))
    run(edit session, 1)
  }

  expect session.world.weather.season == :winter
}

test "every kind of play puts off the thaw, and a pointer that only passes by doesn't" {
  var late = with_a_ball()
  is_open = each(true, false)
  if is_open { late.handle(:toggle_slice) }
  while late.world.weather.age < 109.5 { late.step() }

  (on_plate, on_lawn) = (late.layout().plate().center, vec2(200, 250))
  for (request, is_play) in [
    (Request.press(on_lawn), true),
    (Request.press(on_plate), true),
    (Request.point(on_lawn), false),
    (Request.point(on_plate), is_open),
    (Request.steer(vec2(1, 0)), true),
    (Request.steer(Vec2.zero()), false),
    (Request.lift(false), false),
    (Request.leave_ball, true),
    (Request.choose(:scatter), true),
    (Request.toggle_slice, true),
    (Request.close_slice, true),
  ] {
    var session = copy late
    session.handle(request)
    run(edit session, 1)
    expect (request, session.world.weather.season == :winter) == (request, is_play)
  }
}

test "a press on the plate opens it, and packs no ball under it" {
  var session = with_a_ball()
  count = session.world.balls.size
  session.handle(:press(session.layout().plate().center))
  expect session.slicer.is_open and session.world.balls.size == count
}

test "the slice closes when the last ball has melted" {
  var session = with_a_ball()
  session.handle(:toggle_slice)
  session.handle(:begin(:thaw))
  while not session.world.balls.is_empty() {
    expect session.slicer.is_open
    session.step()
  }

  expect not session.slicer.is_open
}

test "one arrow key after another pushes the same ball, until it's left" {
  var session = Session(vec2(800, 500), 1), pushed = List<Size?>()
  pause = each(0, 1)
  for toward in [vec2(1, 0), vec2(0, -1), vec2(-1, 0)] {
    session.handle(:steer(toward))
    run(edit session, 1)
    pushed.push(session.hand.held)
    session.handle(:steer(Vec2.zero()))
    run(edit session, pause)
  }

  expect pushed.all(number => number == 2)

  session.handle(:leave_ball)
  session.handle(:steer(vec2(-1, 0)))
  run(edit session, 1)
  expect session.hand.held is some(other) and other != 2
}

fn reach_for(edit session: Session, goal: Vec2) {
  session.handle(:lift(true))
  while (goal - session.hand.at).length() > 1 {
    session.handle(:steer(goal - session.hand.at))
    session.step()
  }

  session.handle(:steer(Vec2.zero()))
  session.handle(:lift(false))
}

test "with any tool, a lifted hand goes anywhere and touches nothing" (tool: Tool, x: u8, y: u8) {
  set_time_limit(5m)
  var session = Session(vec2(800, 500), 1), untouched = copy session
  session.handle(:choose(tool))
  reach_for(edit session, vec2(F32(x), F32(y)) / 255 * session.world.yard.size())
  while untouched.world.time < session.world.time { untouched.step() }
  expect session.world.ledger == untouched.world.ledger
}

test "the keys can go back to an earlier ball, slice it as it is, and roll it on" {
  var session = with_a_ball()
  reach_for(edit session, vec2(50, 135))
  session.handle(:steer(vec2(-1, 0)))
  run(edit session, 1)
  expect session.hand.held == 3

  earlier = copy session.world.balls[2]
  reach_for(edit session, earlier.at)
  session.handle(:toggle_slice)
  run(edit session, 1)
  expect session.slicer.is_open and session.slicer.ball == 2 and session.world.balls[2] == earlier
  session.handle(:steer(vec2(1, 0)))
  session.step()
  expect session.hand.held == 2
}

test "choosing a paint with an arrow key down lets go of the ball, and paints on" {
  var session = Session(vec2(800, 500), 1)
  session.handle(:steer(vec2(1, 0)))
  run(edit session, 1)
  session.handle(:choose(:pour(:sky)))
  run(edit session, 2)
  expect session.hand.at.x > session.world.balls[2].at.x + 50
  expect session.hand.held is none
}

test "once the player's ball has melted, the arrows don't take a child's in its place" {
  var session = Session(vec2(800, 500), 1)
  session.handle(:press(session.layout().to_window(session.world.balls[0].at)))
  session.handle(:release)
  session.handle(:begin(:thaw))
  while not session.world.balls.is_empty() { session.step() }
  session.handle(:begin(:snowfall))
  while session.world.balls.size < 2 { session.step() }

  session.handle(:point(vec2(400, 430)))
  session.handle(:steer(vec2(1, 0)))
  session.step()
  expect session.world.children.all(child => child.errand is :rolling(_, _))
  expect session.hand.held == 2
}

type Gesture =
  | press(u8, u8)
  | point(u8, u8)
  | release
  | steer(i8, i8)
  | lift(Bool)
  | leave
  | slice
  | choose(Tool)
  | begin(Season)

// The places reach well past each edge of the window.
fn Gesture.request(self) -> Request {
  match self {
    :press(x, y) => :press(vec2(F32(x) * 4, F32(y) * 3) - 100)
    :point(x, y) => :point(vec2(F32(x) * 4, F32(y) * 3) - 100)
    :release => :release
    :steer(x, y) => :steer(vec2(F32(x), F32(y)))
    :lift(is_lifted) => :lift(is_lifted)
    :leave => :leave_ball
    :slice => :toggle_slice
    :choose(tool) => :choose(tool)
    :begin(season) => :begin(season)
  }
}

test "whatever the player does, each ball stays on the lawn and matches its spiral" (
  gestures: List<(Gesture, u8)>,
) {
  set_time_limit(5m)
  var session = with_a_ball()
  for (gesture, steps) in gestures {
    session.handle(gesture.request())
    for _ in 0..=steps { session.step() }
    (balls, spirals) = (session.world.balls, session.world.ledger.spirals)
    expect balls.size == spirals.count(spiral => spiral.snow > 0)
    for ball in balls {
      expect ball.spots.size == spirals[ball.spiral].layers.size
      expect session.world.yard.keep_inside(ball.at, ball.radius - 1) == ball.at
    }
  }
}
