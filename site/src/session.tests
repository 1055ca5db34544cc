import ./draw/balls { shown_at }
import ./draw/outfits
import ./draw/things { Figure }
import ./layout { Disc }
import ./readout { Readout }
import ./rules/cell { Thing }
import ./slice { band_width, place_of }
import ./world {
  berry, carrot, cone, face, leaf, pebble_a, pebble_b, put_face_on, spare, add_ball, add_thing,
  build_snowman, but_for_feet, dress, melt_down, move_ball, with_balls,
}

fn run(edit session: Session, seconds: Int) {
  for _ in 0..seconds * 60 { session.step() }
}

fn with_a_ball() -> Session {
  var session = Session(vec2(800, 500), 1)
  session.handle(:press(vec2(300, 430)))
  session.handle(:point(vec2(560, 430)))
  run(edit session, 3)
  session.handle(:release)
  session
}

test "a tap on a ball slices it, and a drag doesn't" {
  var session = with_a_ball()
  moved = each(2, 30)
  session.handle(:press(vec2(560, 430)))
  session.handle(:point(vec2(560 + F32(moved), 430)))
  session.handle(:release)
  expect session.slicer.is_open == (moved == 2)
}

test "a tap on the side of a ball doesn't roll it" {
  var session = with_a_ball()
  run(edit session, 3)
  before = copy session.world.balls[2]
  session.handle(:press(vec2(577, 430)))
  for _ in 0..7 { session.step() }
  session.handle(:release)
  run(edit session, 2)
  expect session.slicer.is_open and session.world.balls[2].at == before.at
}

test "any tap on a resting ball slices it as it was" (aim: (i8, i8), wobbles: List<(i8, i8)>) {
  set_time_limit(5m)
  var session = with_a_ball()
  run(edit session, 3)
  before = copy session.world.balls[2]

  // The aim may be a near miss, and the finger wobbles by up to four pixels each way.
  off_center = vec2(F32(aim.0), F32(aim.1)) / 128 * (before.radius + 3.9) * 0.7
  pressed = session.layout().to_window(before.at + off_center)
  session.handle(:press(pressed))
  for (x, y) in wobbles {
    session.handle(:point(pressed + vec2(F32(x), F32(y)) / 32))
    session.step()
  }

  session.handle(:release)
  expect session.slicer.is_open and session.slicer.ball == 2
  expect session.world.balls[2] == before
}

test "a tap slices the ball that's tapped, which stays open while others roll" {
  var session = with_a_ball()
  for number in [0, 2] {
    tapped = session.layout().to_window(session.world.balls[number].at)
    session.handle(:press(tapped))
    session.handle(:release)
    expect session.slicer.ball == number
  }

  run(edit session, 12)
  expect session.world.balls.any(ball => ball.is_rolling())
  expect session.slicer.is_open and session.slicer.ball == 2
}

test "the bead goes to the point of the spiral that's pointed at" {
  var session = with_a_ball()
  session.handle(:toggle_slice)
  run(edit session, 1)
  scale = session.layout().slice_scale(session.world.balls[2].radius)
  for k in 1..=10 {
    along = F32(k) * 0.6
    session.handle(:point(session.layout().plate().center + place_of(along) * scale))
    session.step()
    expect session.slicer.bead.is_near(along, 0.001)
  }
}

test "the spiral's round tip is the end of the journey, and beyond it is the turn before" {
  var session = with_a_ball()
  session.handle(:toggle_slice)
  run(edit session, 1)
  end = session.world.balls[2].radius
  scale = session.layout().slice_scale(end)

  // These are a third of a cell and several cells along the band.
  for (past, found) in [(end + 0.01, end), (end + 0.2, end + 0.2 - band_width)] {
    session.handle(:point(session.layout().plate().center + place_of(past) * scale))
    session.step()
    expect session.slicer.bead.is_near(found, 0.001)
  }
}

test "the thaw waits for someone who's tracing a slice" {
  var session = with_a_ball()
  session.handle(:toggle_slice)
  for k in 0..110 {
    session.handle(:point(session.layout().open_plate().center + F32(k % 50)))
    run(edit session, 1)
  }

  expect session.world.weather.season == :winter
}

test "every kind of play puts off the thaw, and a pointer that only passes by doesn't" {
  var late = with_a_ball()
  is_open = each(true, false)
  if is_open { late.handle(:toggle_slice) }
  while late.world.weather.age < 109.5 { late.step() }

  (on_plate, on_lawn) = (late.layout().plate().center, vec2(200, 250))
  for (request, is_play) in [
    (Request.press(on_lawn), true),
    (Request.press(on_plate), true),
    (Request.point(on_lawn), false),
    (Request.point(on_plate), is_open),
    (Request.steer(vec2(1, 0)), true),
    (Request.steer(none), false),
    (Request.lift(false), false),
    (Request.leave_ball, true),
    (Request.choose(:scatter), true),
    (Request.undo, true),
    (Request.toggle_slice, true),
    (Request.close_slice, true),
  ] {
    var session = copy late
    session.handle(request)
    run(edit session, 1)
    expect (request, session.world.weather.season == :winter) == (request, is_play)
  }
}

test "a press on the plate opens it, and packs no ball under it" {
  var session = with_a_ball()
  count = session.world.balls.size
  session.handle(:press(session.layout().plate().center))
  expect session.slicer.is_open and session.world.balls.size == count
}

// Clicks for 80 ms, and then lets this many steps pass.
fn click(edit session: Session, at: Vec2, pause: Int) {
  session.handle(:press(at))
  for _ in 0..5 { session.step() }
  session.handle(:release)
  for _ in 0..pause { session.step() }
}

const rested = vec2(920, 660)

// The player's ball has come to rest under that pixel, and is on the plate.
fn with_a_resting_ball() -> Session {
  var session = Session(vec2(1200, 750), 1)
  session.handle(:press(vec2(620, 660)))
  session.handle(:point(rested))
  run(edit session, 5)
  session.handle(:release)
  run(edit session, 2)
  session
}

test "a double click slices the ball that was clicked or on the plate, and adds nothing" {
  var session = with_a_resting_ball()
  (before, plate) = (copy session.world, session.layout().plate().center)
  (tool, at) = each((Tool.roll, rested), (Tool.roll, plate), (Tool.scatter, plate))
  session.handle(:choose(tool))
  click(edit session, at, each(3, 9, 12, 24))
  click(edit session, at, 60)
  expect session.slicer.is_open and session.slicer.ball == 2
  expect session.world.balls[2..] == before.balls[2..]
  expect session.world.ledger.scattered == before.ledger.scattered
}

test "a tap that's later or elsewhere counts as usual, and so does a drag from the same place" {
  var session = builder([36, 5])
  run(edit session, 1)
  first = session.layout().to_window(center(session, 0))
  (pause, off, slide) = each((31, 0, 0), (10, 20, 0), (10, 0, 20))
  click(edit session, first, pause)
  session.handle(:choose(:scatter))
  known = session.world.ledger.scattered.size
  session.handle(:press(first + vec2(F32(off), 0)))
  session.handle(:point(first + vec2(F32(off + slide), 0)))
  expect session.world.ledger.scattered.size == known + 1
}

test "the Slice button closes the slice after half a second, and the key closes it at once" {
  var session = builder([36])
  session.handle(:click_slice_button)
  (pause, request, stays_open) = each(
    (30, Request.click_slice_button, true),
    (31, Request.click_slice_button, false),
    (0, Request.toggle_slice, false),
  )
  for _ in 0..pause { session.step() }
  session.handle(request)
  expect session.slicer.is_open == stays_open
}

// In steps, up to half a second.
type Pause = Int where 0 <= it <= 30

test "with any tool, a second tap in the same place leaves everything as one tap does" (
  place: (u8, u8),
  on_plate: Bool,
  is_phone: Bool,
  tool: Tool,
  pause: Pause,
  slip: (i8, i8),
) {
  set_time_limit(5m)
  var once = builder([36, 5], window: if is_phone { vec2(320, 568) } else { vec2(1200, 750) })
  _ = move_ball(edit once.world, 0, once.world.yard.size() * vec2(F32(place.0), F32(place.1)) / 255)
  run(edit once, 1)
  if on_plate or tool == :roll { once.handle(:choose(tool)) }
  at = if on_plate {
    once.layout().plate().center
  } else {
    once.layout().to_window(center(once, 0))
  }

  click(edit once, at, pause)
  expect once.slicer.is_open
  once.handle(:choose(tool))

  // The finger lands up to five pixels off each way, and slides as far again.
  var twice = copy once
  off = vec2(F32(slip.0), F32(slip.1)) / 26
  for request in [Request.press(at + off), :point(at + off * 2), :release] {
    twice.handle(request)
    for _ in 0..10 { twice.step() }
  }

  for _ in 0..30 { once.step() }
  expect twice.slicer.is_open and twice.slicer.ball == once.slicer.ball
  expect twice.world.balls == once.world.balls and twice.world.ledger == once.world.ledger
}

test "the slice closes when the last ball has melted" {
  var session = with_a_ball()
  session.handle(:toggle_slice)
  session.handle(:begin(:thaw))
  while not session.world.balls.is_empty() {
    expect session.slicer.is_open
    session.step()
  }

  expect not session.slicer.is_open
}

test "one arrow key after another pushes the same ball, until it's left" {
  var session = Session(vec2(800, 500), 1), pushed = List<Size?>()
  pause = each(0, 1)
  for toward in [vec2(1, 0), vec2(0, -1), vec2(-1, 0)] {
    session.handle(:steer(toward))
    run(edit session, 1)
    pushed.push(session.hand.held)
    session.handle(:steer(none))
    run(edit session, pause)
  }

  expect pushed.all(number => number == 2)

  session.handle(:leave_ball)
  session.handle(:steer(vec2(-1, 0)))
  run(edit session, 1)
  expect session.hand.held is some(other) and other != 2
}

fn reach_for(edit session: Session, goal: Vec2) {
  session.handle(:lift(true))
  session.step()
  while (goal - session.hand.at).length() > 1 {
    session.handle(:steer(goal - session.hand.at))
    session.step()
  }

  session.handle(:steer(none))
  session.handle(:lift(false))
}

test "with any tool, a lifted hand goes anywhere and touches nothing" (tool: Tool, x: u8, y: u8) {
  set_time_limit(5m)
  var session = Session(vec2(800, 500), 1), untouched = copy session
  session.handle(:choose(tool))
  reach_for(edit session, vec2(F32(x), F32(y)) / 255 * session.world.yard.size())
  while untouched.world.time < session.world.time { untouched.step() }
  expect session.world.ledger == untouched.world.ledger
}

test "the keys can go back to an earlier ball, slice it as it is, and roll it on" {
  var session = with_a_ball()
  reach_for(edit session, vec2(50, 135))
  session.handle(:steer(vec2(-1, 0)))
  run(edit session, 1)
  expect session.hand.held == 3

  earlier = copy session.world.balls[2]
  reach_for(edit session, earlier.at)
  session.handle(:toggle_slice)
  run(edit session, 1)
  expect session.slicer.is_open and session.slicer.ball == 2 and session.world.balls[2] == earlier
  session.handle(:steer(vec2(1, 0)))
  session.step()
  expect session.hand.held == 2
}

test "choosing a paint with an arrow key down lets go of the ball, and paints on" {
  var session = Session(vec2(800, 500), 1)
  session.handle(:steer(vec2(1, 0)))
  run(edit session, 1)
  session.handle(:choose(:pour(:sky)))
  run(edit session, 2)
  expect session.hand.at.x > session.world.balls[2].at.x + 50
  expect session.hand.held is none
}

test "once the player's ball has melted, the arrows don't take a child's in its place" {
  var session = Session(vec2(800, 500), 1)
  session.handle(:press(session.layout().to_window(session.world.balls[0].at)))
  session.handle(:release)
  session.handle(:begin(:thaw))
  while not session.world.balls.is_empty() { session.step() }
  session.handle(:begin(:snowfall))
  while session.world.balls.size < 2 { session.step() }

  session.handle(:point(vec2(400, 430)))
  session.handle(:steer(vec2(1, 0)))
  session.step()
  expect session.world.children.all(child => child.errand is :rolling(_, _))
  expect session.hand.held == 2
}

type Gesture =
  | press(u8, u8)
  | point(u8, u8)
  | release
  | steer(i8, i8)
  | stop
  | lift(Bool)
  | leave
  | slice
  | choose(Tool)
  | undo
  | begin(Season)

// The places reach well past each edge of the window.
fn Gesture.request(self) -> Request {
  match self {
    :press(x, y) => :press(vec2(F32(x) * 4, F32(y) * 3) - 100)
    :point(x, y) => :point(vec2(F32(x) * 4, F32(y) * 3) - 100)
    :release => :release
    :steer(x, y) => :steer(vec2(F32(x), F32(y)))
    :stop => :steer(none)
    :lift(is_lifted) => :lift(is_lifted)
    :leave => :leave_ball
    :slice => :toggle_slice
    :choose(tool) => :choose(tool)
    :undo => :undo
    :begin(season) => :begin(season)
  }
}

test "whatever the player does, each ball stays on the lawn and matches its spiral" (
  gestures: List<(Gesture, u8)>,
) {
  set_time_limit(5m)
  var session = with_a_ball()
  for (gesture, steps) in gestures {
    session.handle(gesture.request())
    for _ in 0..=steps { session.step() }
    (balls, spirals) = (session.world.balls, session.world.ledger.spirals)
    expect balls.size == spirals.count(spiral => spiral.snow > 0)
    for ball in balls {
      expect ball.spots.size == spirals[ball.spiral].layers.size
      expect session.world.yard.keep_inside(ball.at, ball.radius - 1) == ball.at
    }
  }
}

// ## Building

// A visit with no children, a ball of each weight, and Build in hand.
fn builder(kilograms: [Int], window: Vec2 = vec2(1200, 750)) -> Session {
  world = with_balls(kilograms, ground: Yard.shaped_for(window.x / window.y))
  var session = Session { world, hand: Hand(), window }
  session.handle(:choose(:build))
  session.step()
  session
}

fn press_at(edit session: Session, at: Vec2) {
  session.handle(:press(session.layout().to_window(at)))
}

// Drags from one place in the yard to another, and leaves the pointer down.
fn carry(edit session: Session, from: Vec2, to: Vec2) {
  press_at(edit session, from)
  for k in 1..=30 {
    session.handle(:point(session.layout().to_window(from.mix(to, F32(k) / 30))))
    session.step()
  }
}

fn drag(edit session: Session, from: Vec2, to: Vec2) {
  carry(edit session, from, to)
  session.handle(:release)
  run(edit session, 1)
}

fn center(session: Session, ball: Size) -> Vec2 { session.world.disc(ball).center }

fn hint(session: Session) -> Text { Readout.of(session).hint }

test "three balls stack without a track, and a fourth is refused" {
  var session = builder([200, 80, 20, 5])
  (before, foot) = (copy session, center(session, 0))
  expect hint(session) == "Drag a ball onto a heavier one, or a thing onto a ball."
  for ball in [1, 2] {
    carry(edit session, center(session, ball), foot)
    expect hint(session) == "Let go to put it on the ball."
    expect Readout.of(session).tally == Readout.of(before).tally
    session.handle(:release)
  }

  drag(edit session, center(session, 3), center(session, 2))
  expect hint(session) == "Three balls is the most, so this one lands beside."
  (now, was) = (session.world.ledger, before.world.ledger)
  expect now.rests_on == Map.of_pairs([(1, 0), (2, 1)]) and now.is_lone(3)
  expect now.spirals == was.spirals and session.world.prints.all.is_empty()
  expect now.cells.map(cell => cell.snow) == was.cells.map(cell => cell.snow)
}

test "a ball that's too heavy is said to be, before and after it lands, until the next command" {
  var session = builder([200, 80, 20])
  drag(edit session, center(session, 2), center(session, 0))
  carry(edit session, center(session, 1), center(session, 0))
  expect hint(session) == "Too heavy to go on top, so it lands beside."
  session.handle(each(Request.release, Request.choose(:scatter)))
  session.handle(:release)
  expect hint(session) == "Too heavy to go on top, so it lands beside."
  expect session.world.ledger.is_lone(1)
  session.handle(:toggle_slice)
  expect hint(session) == "Point at the spiral to see where that snow lay."
}

test "a snowman doesn't roll until it has been taken apart from the top" {
  var session = builder([200, 80, 20])
  build_snowman(edit session.world, vec2(150, 70))
  before = copy session.world.balls
  session.handle(:choose(:roll))
  for ball in 0..3 {
    carry(edit session, center(session, ball), vec2(200, 60))
    expect hint(session) == "A snowman won't roll. Take it apart with Build."
    session.handle(:release)
  }

  session.handle(:choose(:build))
  drag(edit session, center(session, 1), vec2(200, 60))
  expect hint(session) == "Another ball rests on that. Take the top one first."
  expect session.world.balls == before

  drag(edit session, center(session, 2), vec2(100, 30))
  drag(edit session, center(session, 1), vec2(100, 60))
  session.handle(:choose(:roll))
  drag(edit session, center(session, 0), vec2(200, 70))
  expect center(session, 0).x > 160 and session.world.balls[0].radius > before[0].radius
}

test "a tap with Roll or Build slices any ball of a snowman, and moves nothing" {
  var session = builder([200, 80, 20])
  build_snowman(edit session.world, vec2(150, 70))
  (before, ball) = (copy session.world, each(0..3))
  session.handle(:choose(each(Tool.roll, Tool.build)))
  drag(edit session, center(session, ball) + 2, center(session, ball) + 2.8)
  expect session.slicer.is_open and session.slicer.ball == ball
  expect session.world.balls == before.balls
  expect session.world.ledger.rests_on == before.ledger.rests_on
}

test "a drag that's over within one frame still carries its ball" {
  var session = builder([200, 80])
  press_at(edit session, center(session, 1))
  session.handle(:point(session.layout().to_window(center(session, 0))))
  session.handle(:release)
  expect session.world.ledger.is_built_on(0)
}

test "changing tool puts a ball down, and choosing Build again doesn't" {
  var session = builder([80])
  carry(edit session, center(session, 0), vec2(150, 70))
  expect hint(session) == "Let go to put it on the lawn."
  tool = each(Tool.build, Tool.roll, Tool.pour(:sky))
  session.handle(:choose(tool))
  expect session.world.ledger.is_lone(0) == (tool != :build)
}

test "a ball melts away in the hand, whether it's carried or only pressed" {
  var session = builder([5])
  carry(edit session, center(session, 0), center(session, 0) + F32(each(0, 20)))
  session.handle(:begin(:thaw))
  run(edit session, 25)
  session.handle(:point(vec2(600, 300)))
  session.step()
  expect session.world.balls.is_empty()
  expect hint(session) == "Your hand is empty. Start on a ball or a thing."
}

fn carry_by_keys(edit session: Session, from: Vec2, to: Vec2) {
  reach_for(edit session, from)
  while (to - session.hand.at).length() > 1 {
    session.handle(:steer(to - session.hand.at))
    session.step()
  }

  session.handle(:steer(none))
}

// Holds Left, presses Right, and lets go of Left a twentieth of a second later.
fn turn_back(edit session: Session, steps_left: Int) {
  session.handle(:steer(vec2(-1, 0)))
  for _ in 0..steps_left { session.step() }
  (turned_at, load) = (session.hand.at, session.world.ledger.load)
  session.handle(:steer(Vec2.zero()))
  for _ in 0..3 { session.step() }
  expect session.hand.at == turned_at and session.world.ledger.load == load
  session.handle(:steer(vec2(1, 0)))
  for _ in 0..30 { session.step() }
}

test "a ball that turned back by the arrows is undone to where it began" {
  var session = builder_with([(40, vec2(200, 120))])
  reach_for(edit session, center(session, 0))
  turn_back(edit session, 180)
  for request in [Request.steer(none), :undo] { session.handle(request) }
  expect center(session, 0) == vec2(200, 120)
}

test "a hand that turns back over a snowman keeps its own ball" {
  var session = builder([200, 80, 20, 10])
  build_snowman(edit session.world, middle)
  expect move_ball(edit session.world, 3, center(session, 2) + vec2(36, 0)) is none
  reach_for(edit session, center(session, 3))
  turn_back(edit session, 60)
  expect session.world.ledger.load == :ball(3)
  expect session.world.ledger.rests_on == Map.of_pairs([(1, 0), (2, 1)])
}

test "arrows that cancel each other neither roll, scatter nor pour" (tool: Tool) {
  var session = builder([])
  for request in [Request.choose(tool), :point(vec2(800, 300)), :steer(vec2(1, 0))] {
    session.handle(request)
  }

  session.step()
  session.handle(:steer(Vec2.zero()))
  expect session.hand.is_pressed == (tool == :build)
}

test "once the last ball that was rolled is in a snowman, the arrows start another" {
  var session = builder([200, 80])
  session.handle(:choose(:roll))
  drag(edit session, center(session, 1), vec2(90, 120))
  session.handle(:choose(:build))
  drag(edit session, center(session, 1), center(session, 0))
  for request in [Request.choose(:roll), :point(vec2(800, 300)), :steer(vec2(1, 0))] {
    session.handle(request)
  }

  session.step()
  expect session.hand.held == 2
}

test "the keys alone build a snowman, and slice each of its balls" {
  var session = builder([200, 80, 20], window: each(vec2(1200, 750), vec2(320, 568)))
  for ball in [1, 2] {
    carry_by_keys(edit session, center(session, ball), center(session, 0))
  }

  expect session.world.ledger.rests_on == Map.of_pairs([(1, 0), (2, 1)])
  for ball in 0..3 {
    reach_for(edit session, center(session, ball))
    session.handle(:toggle_slice)
    run(edit session, 1)
    expect session.slicer.is_open and session.slicer.ball == ball
    session.handle(:close_slice)
  }
}

// ## Dressing

const head = vec2(215, 125)

fn drag_face_onto(edit session: Session, ball: Size) {
  for (thing, offset) in face {
    add_thing(edit session.world, thing, spare)
    drag(edit session, spare, center(session, ball) + offset)
  }
}

fn with_a_dressed_head() -> Session {
  var session = builder([])
  add_thing(edit session.world, leaf, head)
  add_thing(edit session.world, berry, head + vec2(5, 0))
  expect add_ball(edit session.world, 20, head) == 0
  drag_face_onto(edit session, 0)
  drag(edit session, head + vec2(-2, -2), head + vec2(-1, -4))
  session
}

// Nothing but the ball's things is moving, and no two of them may fall at once.
fn dropped_by_thaw(take session: Session, ball: Size = 0) -> List<Thing> {
  var dropped = List<Thing>()
  session.handle(:begin(:thaw))
  while session.world.ball(ball) is not none {
    session.step()
    falling = session.world.thaw.slides.filter(slide => slide.progress == 0)
    expect falling.size <= 1
    for slide in falling { dropped.push(slide.thing) }
  }

  dropped
}

test "worn things are a ball's latest finds, in its caption and in a thaw" {
  var session = with_a_dressed_head()
  drag(edit session, head + vec2(2, -2), head + vec2(2.5, -2))
  expect Readout.of(session).caption?.contents == "1 maple leaf, 2 pebbles, 1 berry, 1 carrot"
  expect dropped_by_thaw(session) == [pebble_a, carrot, pebble_b, berry, leaf]
}

test "more snow winds in what a ball wore, and it can then wear twelve new things" {
  var session = with_a_dressed_head()
  (start, end) = (vec2(65, 140), vec2(90, 140))
  add_thing(edit session.world, cone, vec2(80, 140))
  drag(edit session, head + vec2(-2, 4), start)
  expect Target.under(session.world, start + vec2(0, 1)) is some(:worn(0, _))
  session.handle(:choose(:roll))
  drag(edit session, start, end)
  run(edit session, 3)
  expect dropped_by_thaw(session) == [cone, pebble_a, carrot, pebble_b, berry, leaf]

  ground = session.world.yard
  for cell in ground.cells_within(center(session, 0), 5) {
    expect Target.under(session.world, ground.center_of(cell)) == :ball(0)
  }

  session.handle(:choose(:build))
  for look in 10..=22 {
    add_thing(edit session.world, Thing { kind: :berry, look: u16(look) }, spare)
    drag(edit session, spare, center(session, 0))
  }

  expect session.world.ledger.spirals[0].worn == 12
  expect hint(session) == "A ball wears twelve things at most, so this one falls."
  thirteenth = Thing { kind: :berry, look: 22 }
  fell = session.world.ledger.cells.find_where(cell => cell.things.has(thirteenth))
    else panic("it's lost")
  expect 1 < session.world.disc(0).distance_to(ground.center_of(fell)) < 6
}

test "with 2,000 things in the yard, Build still carries a carrot to a head, by pointer or keys" {
  var session = builder([200, 80, 20])
  build_snowman(edit session.world, vec2(150, 70))
  add_thing(edit session.world, carrot, spare)
  for _ in 0..2000 { session.world.sprinkle(vec2(150, 100), 0) }
  if each(true, false) {
    drag(edit session, spare, center(session, 2))
  } else {
    carry_by_keys(edit session, spare, center(session, 2))
  }

  expect session.world.ledger.spirals[2].layers.last()?.things == [carrot]
  expect session.world.ledger.scattered.size == 2000
}

test "a worn thing can be dragged off any ball, and lies inside the hedge" {
  var session = builder([200, 80, 20])
  build_snowman(edit session.world, vec2(150, 70))
  ball = each(0..3)
  expect dress(edit session.world, ball, carrot, Vec2.zero()) is none
  drag(edit session, center(session, ball), vec2(-8, 90.5))
  expect session.world.ledger.spirals[ball].worn == 0
  expect session.world.ledger.cells[session.world.yard.cell_at(vec2(3, 90))].things == [carrot]
}

// ## Undoing

const nothing_to_undo = "There's nothing to undo."
const middle = vec2(150, 70)

// Whether every ball and thing is where it was, and the lawn has the same snow.
fn is_as_before(now: Session, before: Session) -> Bool {
  (ledger, was) = (now.world.ledger, before.world.ledger)
  but_for_feet(now.world) == but_for_feet(before.world)
    and (ledger.spirals, ledger.rests_on, ledger.load) == (was.spirals, was.rests_on, was.load)
    and ledger.cells.map(cell => cell.snow) == was.cells.map(cell => cell.snow)
    and ledger.cells.map(cell => cell.things) == was.cells.map(cell => cell.things)
}

test "a dressed head that was carried over damp snow goes back on, and leaves no track" {
  var session = builder([200, 80, 20])
  build_snowman(edit session.world, middle)
  put_face_on(edit session.world, 2)
  before = copy session
  drag(edit session, center(session, 2) + vec2(-3, 3), vec2(210, 100))
  expect session.world.ledger.is_lone(2)
  session.handle(:undo)
  run(edit session, 1)
  expect is_as_before(session, before) and session.world.prints.all.is_empty()
  expect Readout.of(session).tally == Readout.of(before).tally
}

test "a ball comes back off another, and both roll again" {
  var session = builder([200, 80])
  before = copy session
  drag(edit session, center(session, 1), center(session, 0))
  expect session.world.ledger.is_built_on(0)
  session.handle(:undo)
  expect is_as_before(session, before)
  session.handle(:choose(:roll))
  for ball in [0, 1] {
    drag(edit session, center(session, ball), center(session, ball) - vec2(0, 30))
    expect center(session, ball).y < 100
  }
}

test "a ball that was refused goes back, and the snowman stays where it is" {
  var session = builder([200, 80, 20, 5])
  build_snowman(edit session.world, middle)
  before = copy session
  drag(edit session, center(session, 3), center(session, 2))
  expect hint(session) == "Three balls is the most, so this one lands beside."
  session.handle(:undo)
  run(edit session, 1)
  expect is_as_before(session, before)
  expect hint(session) == "Drag a ball onto a heavier one, or a thing onto a ball."
}

test "a head goes back on a ball that has been rolled away, which keeps its track and its snow" {
  var session = builder([200, 20])
  drag(edit session, center(session, 0), middle)
  drag(edit session, center(session, 1), middle)
  drag(edit session, center(session, 1), middle - vec2(40, 0))
  session.handle(:choose(:roll))
  drag(edit session, middle, middle + vec2(20, 0))
  run(edit session, 3)
  rolled = copy session.world
  expect rolled.balls[0].at.x > middle.x + 15 and rolled.ledger.spirals[0].snow > 220_000
  session.handle(:undo)
  expect session.world.ledger.rests_on.get(1) == 0 and session.hand.tool == :roll
  expect session.world.balls.all(ball => ball.at == rolled.balls[0].at)
  expect session.world.ledger.spirals == rolled.ledger.spirals
  expect session.world.ledger.cells == rolled.ledger.cells
}

test "there's nothing to undo in a new yard, or for a new ball with a melted one's number" {
  var session = builder([5])
  before = copy session
  session.handle(:undo)
  expect is_as_before(session, before) and hint(session) == nothing_to_undo
  drag(edit session, center(session, 0), middle)
  session.handle(:begin(:thaw))
  while session.world.weather.season != :winter { session.step() }
  run(edit session, 5)
  session.handle(:choose(:roll))
  drag(edit session, vec2(200, 100), vec2(200, 100))
  packed = copy session
  session.handle(:undo)
  expect session.world.balls.map(ball => ball.spiral) == [0]
  expect is_as_before(session, packed) and hint(session) == nothing_to_undo
}

test "picking up a thing ends the chance to undo a ball's carry" {
  var session = builder([80])
  add_thing(edit session.world, carrot, spare)
  drag(edit session, center(session, 0), middle)
  moved = copy session
  carry(edit session, spare, vec2(200, 100))
  session.handle(:undo)
  expect is_as_before(session, moved)
}

// Each thing that a ball wears, and where it's drawn.
fn outfit(session: Session, number: Size) -> List<(Thing, Figure)> {
  (world, inside) = (session.world, session.world.ledger.spirals[number])
  ball = world.ball(number) else panic("that ball has melted")
  figures = outfits.figures(ball, inside, center(session, number))
  List.filled_by(inside.worn, k => (inside.layers[inside.wound() + k].things[0], figures[k]))
}

test "an eye that was pulled off goes back exactly where it was, as the latest find" {
  var session = builder([200, 80])
  expect add_ball(edit session.world, 20, head) == 2
  expect session.world.ledger.spirals[2].layers.all(layer => layer.things.is_empty())
  build_snowman(edit session.world, middle)
  drag_face_onto(edit session, 2)
  worn = outfit(session, 2)
  drag(edit session, center(session, 2) + vec2(-2, -2), vec2(200, 100))
  expect outfit(session, 2) == worn[1..]
  session.handle(:undo)
  expect outfit(session, 2) == [worn[1], worn[2], worn[0]]

  undone = copy session
  session.handle(:undo)
  expect is_as_before(session, undone) and hint(session) == nothing_to_undo
  drag(edit session, center(session, 2), center(session, 2))
  expect Readout.of(session).caption?.contents == "2 pebbles, 1 carrot"
  expect dropped_by_thaw(session, ball: 2) == [pebble_a, carrot, pebble_b]
}

test "a carry can be undone after slicing, an empty drag, pouring and scattering, which all stay" {
  var session = builder([200, 80, 20])
  build_snowman(edit session.world, middle)
  add_thing(edit session.world, carrot, spare)
  drag(edit session, spare, center(session, 2))
  drag(edit session, center(session, 2), center(session, 2))
  expect session.slicer.is_open and outfit(session, 2).size == 1
  session.handle(:close_slice)
  run(edit session, 1)

  empty = vec2(215, 125)
  expect Target.under(session.world, empty) is none
  for tool in [Tool.build, :pour(:cherry), :scatter] {
    session.handle(:choose(tool))
    drag(edit session, empty, empty + vec2(10, 0))
  }

  var expected = copy session.world.ledger.cells
  ground = session.world.yard
  expect expected[ground.cell_at(empty)].dye?.paint == :cherry
  expected[ground.cell_at(spare)].things.push(carrot)
  session.handle(:undo)
  expect session.world.ledger.cells == expected and outfit(session, 2).is_empty()
  expect session.hand.tool == :scatter
}

test "Undo sends back what's in the hand, and the rest of that drag carries nothing" {
  var session = builder([200, 80, 20])
  build_snowman(edit session.world, middle)
  add_thing(edit session.world, pebble_a, spare)
  drag(edit session, spare, center(session, 2) + vec2(2, -2))
  (before, grip, by_keys) = (copy session, center(session, 2) + vec2(-3, 0), each(true, false))
  if by_keys {
    reach_for(edit session, grip)
    session.handle(:steer(vec2(1, 0)))
    run(edit session, 1)
  } else {
    carry(edit session, grip, grip + vec2(36, 0))
  }

  expect session.world.ledger.load == :ball(2)
  session.handle(:undo)
  expect is_as_before(session, before) and outfit(session, 2).size == 1

  // The hand comes back across the head.
  for k in reverse -10..36 {
    at = session.layout().to_window(grip + vec2(F32(k), 0))
    session.handle(if by_keys { :steer(vec2(-1, 0)) } else { :point(at) })
    for _ in 0..2 { session.step() }
  }

  for request in [if by_keys { Request.steer(none) } else { :release }, :undo] {
    session.handle(request)
    run(edit session, 1)
    expect is_as_before(session, before)
  }

  expect hint(session) == nothing_to_undo
}

test "a thing that has been wound in stays there, and the hint says why" {
  var session = builder([20])
  add_thing(edit session.world, carrot, spare)
  drag(edit session, spare, each(center(session, 0), vec2(60, 120)))
  session.handle(:choose(:roll))
  drag(edit session, center(session, 0) + vec2(-3, 0), vec2(80, 120))
  rolled = copy session
  session.handle(:undo)
  expect is_as_before(session, rolled)
  expect hint(session) == "That's wound into a ball now, so it can't go back."
}

test "a drag that has begun within this frame is the carry that's undone" {
  var session = builder([200, 80])
  drag(edit session, center(session, 0), middle)
  before = copy session
  press_at(edit session, center(session, 1))
  for request in [Request.point(vec2(900, 300)), :undo, :release] { session.handle(request) }
  expect is_as_before(session, before)
}

test "a press that hasn't moved yet doesn't fetch a ball that Undo took from under it" {
  var session = builder([80])
  before = copy session
  drag(edit session, center(session, 0), middle)
  press_at(edit session, middle)
  for request in [Request.undo, :point(vec2(900, 300)), :release] { session.handle(request) }
  expect is_as_before(session, before)
}

test "a press that outlasts a refused Undo still carries, and says where its load will land" {
  var session = builder([80])
  press_at(edit session, center(session, 0))
  for request in [Request.undo, :point(vec2(900, 300))] { session.handle(request) }
  session.step()
  expect hint(session) == "Let go to put it on the lawn."
}

test "the pointer lets go of a ball that Undo takes from it, and of no other" {
  var session = builder([20, 5])
  drag(edit session, center(session, 0), middle)
  session.handle(:choose(:roll))
  rolled = each(0, 1)
  carry(edit session, center(session, rolled), center(session, rolled) + vec2(30, 0))
  spirals = copy session.world.ledger.spirals
  session.handle(:undo)
  run(edit session, 1)
  expect center(session, 0) == vec2(40, 120) and session.world.ledger.spirals[0] == spirals[0]
  expect session.world.balls.size == 2 and (session.hand.held == 1) == (rolled == 1)
}

test "the hint says why a ball stays in the hand, once the one it came off has melted too far" {
  var session = builder([10, 9])
  drag(edit session, center(session, 1), center(session, 0))
  carry(edit session, center(session, 1), middle)
  is_gone = each(true, false)
  melt_down(edit session.world, 0, if is_gone { 0 } else { 8 })
  session.step()
  session.handle(:undo)
  expect session.world.ledger.load == :ball(1)
  expect hint(session)
    == if is_gone { nothing_to_undo } else { "That ball is now too heavy to go back on top." }
}

// A builder whose balls have been carried to these places.
fn builder_with(balls: [(Int, Vec2)]) -> Session {
  var session = builder([])
  for k, (kilograms, at) in balls {
    _ = add_ball(edit session.world, kilograms, at, source: vec2(20 + F32(k) * 15, 125))
  }

  session
}

fn gap_between(session: Session, one: Size, other: Size) -> F32 {
  -session.world.disc(one).overlap(session.world.disc(other))
}

test "a dressed head that's stacked and undone at once isn't knocked away by its neighbor" {
  var session = builder_with([(200, vec2(200, 100)), (80, vec2(207, 81)), (20, vec2(218, 72))])
  put_face_on(edit session.world, 2)
  before = copy session
  carry(edit session, center(session, 2) + vec2(-3, 3), center(session, 0))
  session.handle(:release)
  session.step()
  expect session.world.ledger.is_built_on(0)
  session.handle(:undo)
  run(edit session, 4)
  expect center(session, 2) == vec2(218, 72) and outfit(session, 2) == outfit(before, 2)
  for (one, other) in [(0, 1), (0, 2), (1, 2)] { expect gap_between(session, one, other) >= 0 }
  expect Readout.of(session).tally == Readout.of(before).tally
}

test "a ball that was rolled into another's place moves just clear, even from under the pointer" {
  var session = builder_with([(80, vec2(130, 100)), (200, vec2(115, 75))])
  drag(edit session, center(session, 0), vec2(200, 60))
  session.handle(:choose(:roll))
  carry(edit session, center(session, 1), vec2(129.5, 100))
  run(edit session, 6)
  if each(true, false) { session.handle(:release) }
  run(edit session, 2)
  expect (center(session, 1) - vec2(129.5, 100)).length() < 0.1
  spirals = copy session.world.ledger.spirals
  session.handle(:undo)
  run(edit session, 4)
  expect center(session, 0) == vec2(130, 100) and 0 <= gap_between(session, 0, 1) < 2
  expect session.world.ledger.spirals == spirals
}

test "a pointer that's down with Roll doesn't pull at a ball that Undo brings to it, or sets free" {
  var session = builder_with([(80, vec2(40, 30)), (200, vec2(180, 90))])
  expect dress(edit session.world, 1, carrot, Vec2.zero()) is none
  is_stacked = each(true, false)
  drag(edit session, center(session, 0), if is_stacked { center(session, 1) } else { middle })
  session.handle(:choose(:roll))

  // The first ball lay in the powder, where a press packs nothing.
  pressed = if is_stacked { vec2(186, 94) } else { vec2(36, 27) }
  carry(edit session, pressed, pressed)
  before = copy session.world.ledger.spirals
  session.handle(:undo)
  run(edit session, 2)
  expect (center(session, 0), center(session, 1)) == (vec2(40, 30), vec2(180, 90))
  expect session.world.ledger.spirals == before
}

// A ball, and a place within 32 cells of the crowd's middle.
data Nudge { ball: u8, x: i8, y: i8 }
type Nudges = List<Nudge> where it.size <= 3

fn Nudge.number(self) -> Size { Int(@ball) % 5 }

fn Nudge.place(self, crowd: Vec2) -> Vec2 { crowd + vec2(F32(@x), F32(@y)) / 4 }

// Five dressed balls that almost touch, on damp snow.
fn with_a_crowd(crowd: Vec2) -> Session {
  var session = builder_with(
    [(200, 0, 0), (80, -7, -19), (20, -18, -28), (40, -19, 0), (5, 8, -13)].map(
      ((kilograms, x, y)) => (kilograms, crowd + vec2(F32(x), F32(y)))
    )
  )
  for ball in 0..5 {
    expect dress(edit session.world, ball, carrot, Vec2.zero()) is none
  }

  session
}

test "however the balls were carried and rolled, Undo flings none, and none gathers anything" (
  is_in_corner: Bool,
  earlier: Nudges,
  last: Nudge,
  rolls: Nudges,
) {
  set_time_limit(5m)
  crowd = if is_in_corner { vec2(240, 138) } else { vec2(180, 90) }
  var session = with_a_crowd(crowd)
  for nudge in earlier + [last] {
    run(edit session, 3)
    if session.world.ledger.is_built_on(nudge.number()) { continue }
    _ = move_ball(edit session.world, nudge.number(), nudge.place(crowd))
  }

  for nudge in rolls {
    for _ in 0..60 {
      session.world.push(nudge.number(), (nudge.place(crowd) - center(session, nudge.number())) * 6)
      session.step()
    }
  }

  // What a ball gathers as it coasts to a stop isn't Undo's doing.
  run(edit session, 1)
  for _ in 0..30 {
    if session.world.balls.any(ball => ball.velocity != Vec2.zero()) { run(edit session, 1) }
  }

  before = copy session.world
  session.handle(:undo)
  if session.hand.refusal is not none { return }
  undone = copy session.world
  run(edit session, 1)
  (world, ledger) = (session.world, session.world.ledger)
  expect ledger.spirals == before.ledger.spirals and world.discs() == undone.discs()
  for (number, disc) in world.discs() {
    expect (world.yard.keep_inside(disc.center, disc.radius) - disc.center).length() < 0.01
      or not ledger.is_lone(number)

    // One that makes room goes no farther than it must.
    if disc != before.disc(number) and number != before.origin?.carried_ball() {
      expect world.discs().any(((other, its)) => other != number and its.overlap(disc) > -2)
    }
  }

  // Only a snowman may keep a ball from its place.
  if before.origin is some(:lawn(number, place)) {
    radius = world.disc(number).radius
    home = Disc { center: world.yard.keep_inside(place.center, radius), radius }
    expect (center(session, number) - home.center).length() < 0.01
      or world.discs().any(((other, its)) => ledger.is_in_snowman(other) and its.overlap(home) > 0)
  }
}

// ## Keeping snowmen in view

test "wherever a snowman stands, each ball is clear of the signs and buttons, and can be tapped" {
  set_time_limit(5m)
  window = each(vec2(1200, 750), vec2(320, 568), vec2(740, 340))
  var session = builder(each([200, 80, 20], [3, 2, 1]), window: window)
  share = vec2(F32(each(0.0, 0.65, 0.9)), F32(each(0.0, 0.3, 0.85, 1.0)))
  build_snowman(edit session.world, session.world.yard.size() * share)
  for (ball, stays_open) in [(0, false), (1, false), (2, true), (1, true), (0, true)] {
    run(edit session, 1)
    (shown, disc) = (session.layout(), session.world.disc(ball))
    expect shown.to_window(disc.center - disc.radius - 6).y > shown.signs_bottom()
    expect shown.to_window(disc.center + disc.radius).y < window.y - 50
    press_at(edit session, disc.center)
    session.handle(:release)
    expect session.slicer.is_open and session.slicer.ball == ball
    if not stays_open { session.handle(:close_slice) }
  }
}

test "the view draws back only for a snowman that needs it, and never during a drag" {
  var session = builder([200, 80, 20])
  (usual, y) = (session.layout().yard_camera(), each(0, 75))
  build_snowman(edit session.world, vec2(150, F32(y)))
  for _ in 0..60 {
    session.step()
    expect (session.layout().yard_camera() == usual) == (y == 75)
    expect session.layout().to_window(session.world.yard.size() + 10).y < 750
  }

  for ball in [2, 1] {
    before = session.layout().yard_camera()
    carry(edit session, center(session, ball), vec2(F32(ball) * 40, 100))
    expect session.layout().yard_camera() == before
    session.handle(:release)
    run(edit session, 2)
  }

  expect session.layout().yard_camera() == usual
}

test "the keys reach a head that's over the top hedge" {
  var session = builder([200, 80, 20])
  build_snowman(edit session.world, vec2(150, 0))
  add_thing(edit session.world, carrot, spare)
  carry_by_keys(edit session, spare, center(session, 2))
  expect center(session, 2).y < -10 and session.world.ledger.spirals[2].worn == 1
}

test "a small snowman can be tapped behind a large one" {
  var session = builder([200, 80, 20, 4, 3, 2])
  build_snowman(edit session.world, vec2(150, 55), balls: [3, 4, 5])
  build_snowman(edit session.world, vec2(150, 70))
  for ball in 0..6 {
    disc = session.world.disc(ball)
    press_at(edit session, disc.center + vec2(disc.radius * 0.8, 0))
    session.handle(:release)
    expect session.slicer.ball == ball
  }
}

const behind = vec2(153, 48)

// Balls 0 and 1 stand behind a larger snowman.
fn with_a_snowman_behind() -> Session {
  var session = builder([60, 15, 200, 80, 20])
  build_snowman(edit session.world, behind, balls: [0, 1])
  build_snowman(edit session.world, vec2(150, 72), balls: [2, 3, 4])
  session
}

test "a snowman behind another stays where it is when its head is lifted" {
  var session = with_a_snowman_behind()
  before = copy session
  carry(edit session, center(session, 1), vec2(200, 40))
  expect session.world.ledger.load == :ball(1)
  for request in [Request.undo, :release] { session.handle(request) }
  run(edit session, 1)
  expect is_as_before(session, before)

  drag(edit session, center(session, 1), vec2(200, 40))
  expect session.world.ledger.is_lone(0) and center(session, 0) == behind
  drag(edit session, behind + vec2(4, -2), vec2(100, 40))
  expect (center(session, 0) - vec2(100, 40)).length() < 0.01
}

// A ball of 60 kg at its foot, behind a snowman. Its head was last carried to the open lawn.
fn with_a_ball_behind() -> Session {
  var session = with_a_snowman_behind()
  drag(edit session, center(session, 1), vec2(200, 40))
  session
}

test "a ball stays at its foot through a tap, or an Undo of its own carry or of a head's in front" {
  var session = with_a_ball_behind()
  (before, grip) = (copy session, vec2(157, 46))
  (tool, from, to) = each(
    (Tool.roll, grip, grip),
    (Tool.build, grip, vec2(100, 40)),
    (Tool.build, center(session, 4), vec2(100, 40)),
  )
  session.handle(:choose(tool))
  drag(edit session, from, to)
  if tool == :build { session.handle(:undo) } else { expect session.slicer.ball == 0 }
  run(edit session, 1)
  expect is_as_before(session, before)
}

test "once it's pushed or knocked from its foot, a ball gives way like any other" {
  var session = with_a_ball_behind()
  session.handle(:choose(:roll))
  drag(edit session, each(vec2(157, 46), center(session, 1)), vec2(159, 44))
  expect center(session, 0) != behind
  for other in 2..5 { expect gap_between(session, 0, other) >= 0 }
}

// Places are given from a ball, so that most moves do something.
type Move =
  | press_near(ball: u8, x: i8, y: i8)
  | point_near(ball: u8, x: i8, y: i8)
  | take_spare
  | release
  | swap_tools
  | undo
  | other(Gesture)

fn Move.request(self, session: Session) -> Request {
  match self {
    :press_near(ball, x, y) => :press(near_ball(session, ball, x, y))
    :point_near(ball, x, y) => :point(near_ball(session, ball, x, y))
    :take_spare => :press(session.layout().to_window(spare))
    :release => :release
    :swap_tools => :choose(if session.hand.tool == :build { :roll } else { :build })
    :undo => :undo
    :other(gesture) => gesture.request()
  }
}

fn near_ball(session: Session, ball: u8, x: i8, y: i8) -> Vec2 {
  discs = session.world.discs()
  from = if discs.is_empty() { spare } else { discs[Int(ball) % discs.size].1.center }
  session.layout().to_window(from + vec2(F32(x), F32(y)) / 6)
}

// A dressed snowman at the hedge, a lone ball, and a heap of twigs.
fn with_a_busy_yard() -> Session {
  var session = builder([30, 10, 1, 4])
  build_snowman(edit session.world, vec2(240, 10))
  for look in 0..20 {
    add_thing(edit session.world, Thing { kind: :twig, look: u16(look) }, spare)
    _ = dress(edit session.world, 2 - look / 14, berry, vec2(1, 0))
  }

  session
}

test "however the player builds, in the cold or a thaw, every snowman stands still and clear" (
  is_thawing: Bool,
  moves: List<(Move, u8)>,
) {
  set_time_limit(5m)
  var session = with_a_busy_yard()
  if is_thawing {
    session.handle(:begin(:thaw))
    run(edit session, 15)
  }

  for (move, steps) in moves {
    tally = Readout.of(session).tally
    session.handle(move.request(session))
    if move is :undo { expect Readout.of(session).tally == tally }
    stood = session.world.balls.filter(ball => session.world.ledger.is_in_snowman(ball.spiral))
    for _ in 0..=steps / 4 { session.step() }
    (world, hand) = (session.world, session.hand)
    expect world.ledger.load == :nothing or (hand.tool == :build and hand.is_pressed)
    expect not hint(session).is_empty()
    for (number, disc) in world.discs() {
      if not world.ledger.is_in_snowman(number) { continue }
      foot = world.ball(number)?.at
      expect stood.all(ball => ball.spiral != number or foot == ball.at)
      expect foot == world.ball(world.ledger.top_of(number))?.at
      for ball in world.balls {
        if not world.ledger.is_lone(ball.spiral) or ball.is_at_foot() { continue }
        expect disc.overlap(world.disc(ball.spiral)) <= 0
      }
    }
  }
}

// A drag from near one ball, or from the heap, to near another.
data Drag { from: (u8, i8, i8)?, to: (u8, i8, i8), lets_go: Bool }

// What each ball wears and where, in an order that doesn't depend on when it was put on.
fn all_worn(session: Session) -> List<(Size, u16, Int, F32, F32)> {
  session.world.balls
    .flat_map(
      ball => outfit(session, ball.spiral).map(
        ((thing, figure)) => (ball.spiral, thing.look, Int(thing.kind), figure.at.x, figure.at.y)
      )
    )
    .sorted()
}

test "whatever was built before, a winter's carry that's undone at once leaves all as it was" (
  drags: List<Drag>,
) {
  set_time_limit(5m)
  var session = with_a_busy_yard()
  for Drag { from, to, lets_go } in drags {
    before = copy session
    session.handle(
      if from is some((ball, x, y)) {
        :press(near_ball(session, ball, x / 4, y / 4))
      } else {
        Move.take_spare.request(session)
      }
    )
    session.handle(:point(near_ball(session, to.0, to.1, to.2)))
    session.hand.step(edit session.world)
    is_carry = session.world.ledger.load != :nothing
    if lets_go { session.handle(:release) }
    if is_carry {
      var undone = copy session
      undone.handle(:undo)
      (now, was) = (undone.world, before.world)
      expect now.discs() == was.discs() and now.ledger.rests_on == was.ledger.rests_on
      expect now.ledger.cells == was.ledger.cells and all_worn(undone) == all_worn(before)
    }

    session.handle(:release)
    session.step()
  }
}

// ## Keeping every ball in view

test "a ball that's rolled into the plate's corner can be rolled out again" {
  var session = Session(vec2(1200, 750), 1)
  session.handle(:press(vec2(620, 640)))
  session.handle(:point(session.layout().to_window(vec2(238, 136))))
  run(edit session, 6)
  session.handle(:release)
  run(edit session, 12)
  expect (center(session, 2) - vec2(238, 136)).length() < 1

  var tapped = copy session
  tapped.handle(:press(tapped.layout().plate().center))
  expect tapped.slicer.is_open

  drag(edit session, center(session, 2), vec2(200, 120))
  expect not session.slicer.is_open and center(session, 2).x < 230
}

// The toolbar is 60 pixels high on a touch screen. app.tests measures it, and the signs.
fn is_uncovered(session: Session, at: Vec2) -> Bool {
  (shown, pixel) = (session.layout(), session.layout().to_window(at))
  shown.signs_bottom() <= pixel.y <= session.window.y - 60 and not shown.plate().has(pixel)
}

test "on a phone, a small ball can be seen and taken at each hedge, and by the plate" {
  set_time_limit(5m)
  (opened, turned) = each(
    (vec2(320, 568), vec2(320, 568)),
    (vec2(568, 320), vec2(568, 320)),
    (vec2(375, 667), vec2(667, 375)),
  )
  var yard = builder([2], window: opened)
  yard.window = turned
  size = yard.world.yard.size()
  for (x, y) in [(50, 0), (100, 50), (50, 100), (0, 50), (82, 83), (91, 61)] {
    expect move_ball(edit yard.world, 0, size * vec2(F32(x), F32(y)) / 100) is none
    place = center(yard, 0)
    expect is_uncovered(yard, place)
    for tool in [Tool.roll, :build] {
      var session = copy yard
      session.handle(:choose(tool))
      drag(edit session, place, size / 2)
      expect not session.slicer.is_open and (center(session, 0) - place).length() > 10
    }
  }
}

type Short = Int where 320 <= it <= 1400
type Long = Int where 568 <= it <= 2600

// A place is a share of the lawn, and reaches a little past the hedge.
type Rearranging = carry(ball: u8, x: u8, y: u8) | stack(ball: u8, onto: u8) | undo | turn_phone

fn expect_in_view(session: Session) {
  for ball in session.world.balls {
    expect is_uncovered(session, shown_at(ball, session.world.ledger).center)
  }
}

test "in any window, wherever the balls are, each can be seen and taken, and so can the plate" (
  short: Short,
  long: Long,
  is_upright: Bool,
  changes: List<Rearranging>,
) {
  set_time_limit(5m)
  window = if is_upright { vec2(F32(short), F32(long)) } else { vec2(F32(long), F32(short)) }
  var session = builder([200, 20, 1], window: window)
  for change in changes {
    match change {
      :carry(ball, x, y) => {
        to = session.world.yard.size() * (vec2(F32(x), F32(y)) / 230 - 0.05)
        carry(edit session, center(session, Int(ball) % 3), to)
      }
      :stack(ball, onto) => {
        carry(edit session, center(session, Int(ball) % 3), center(session, Int(onto) % 3))
      }
      :undo => session.handle(:undo)
      :turn_phone => session.window = vec2(session.window.y, session.window.x)
    }

    for request in [Request.close_slice, :release, :close_slice] {
      session.handle(request)
      expect_in_view(session)
    }

    for _ in 0..10 { session.step() }
    expect_in_view(session)
    for (number, disc) in session.world.discs() {
      var pressed = copy session
      press_at(edit pressed, disc.center)
      expect not pressed.slicer.is_open and pressed.hand.ball(pressed.world) == number
    }

    // It's at least a fingertip across, and all in the window.
    plate = session.layout().plate()
    expect plate.radius >= 20
      and (plate.center + plate.radius).min(session.window) == plate.center + plate.radius
    var tapped = copy session
    tapped.handle(:press(plate.center))
    expect tapped.slicer.is_open
  }
}
