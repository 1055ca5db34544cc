// What has to hold whatever the player does.
import shading { vec2 }
import ./hand { Tool }
import ./readout { Readout }
import ./session { Request, Session, hint, near_ball, run, with_a_ball, with_a_busy_yard }
import ./weather { Season }
import ./world { spare }

type Gesture =
  | press(u8, u8)
  | point(u8, u8)
  | release
  | steer(i8, i8)
  | stop
  | shift(Bool)
  | leave
  | slice
  | choose(Tool)
  | undo
  | begin(Season)

// The places reach well past each edge of the window.
fn Gesture.request(self) -> Request {
  match self {
    :press(x, y) => :press(vec2(F32(x) * 4, F32(y) * 3) - 100)
    :point(x, y) => :point(vec2(F32(x) * 4, F32(y) * 3) - 100)
    :release => :release
    :steer(x, y) => :steer(vec2(F32(x), F32(y)))
    :stop => :steer(none)
    :shift(is_down) => :shift(is_down)
    :leave => :leave_ball
    :slice => :toggle_slice
    :choose(tool) => :choose(tool)
    :undo => :undo
    :begin(season) => :begin(season)
  }
}

test "whatever the player does, each ball stays on the lawn and matches its spiral" (
  gestures: List<(Gesture, u8)>,
) {
  set_time_limit(5m)
  var session = with_a_ball()
  for (gesture, steps) in gestures {
    session.handle(gesture.request())
    for _ in 0..=steps { session.step() }
    (balls, spirals) = (session.world.balls, session.world.ledger.spirals)
    expect balls.size == spirals.count(spiral => spiral.snow > 0)
    for ball in balls {
      expect ball.spots.size == spirals[ball.spiral].layers.size
      expect session.world.yard.keep_inside(ball.at, ball.radius - 1) == ball.at
    }
  }
}

// Places are given from a ball, so that most moves do something.
type Move =
  | press_near(ball: u8, x: i8, y: i8)
  | point_near(ball: u8, x: i8, y: i8)
  | take_spare
  | release
  | swap_tools
  | undo
  | other(Gesture)

fn Move.request(self, session: Session) -> Request {
  match self {
    :press_near(ball, x, y) => :press(near_ball(session, ball, x, y))
    :point_near(ball, x, y) => :point(near_ball(session, ball, x, y))
    :take_spare => :press(session.layout().to_window(spare))
    :release => :release
    :swap_tools => :choose(if session.hand.tool == :build { :roll } else { :build })
    :undo => :undo
    :other(gesture) => gesture.request()
  }
}

test "however the player builds, in the cold or a thaw, every snowman stands still and clear" (
  is_thawing: Bool,
  moves: List<(Move, u8)>,
) {
  set_time_limit(5m)
  var session = with_a_busy_yard()
  if is_thawing {
    session.handle(:begin(:thaw))
    run(edit session, 15)
  }

  for (move, steps) in moves {
    tally = Readout.of(session).tally
    session.handle(move.request(session))
    if move is :undo { expect Readout.of(session).tally == tally }
    stood = session.world.balls.filter(ball => session.world.ledger.is_in_snowman(ball.spiral))
    for _ in 0..=steps / 4 { session.step() }
    (world, hand) = (session.world, session.hand)
    expect world.ledger.load == :nothing or (hand.tool == :build and hand.is_pressed)
    expect not hint(session).is_empty()
    for (number, disc) in world.discs() {
      if not world.ledger.is_in_snowman(number) { continue }
      foot = world.ball(number)?.at
      expect stood.all(ball => ball.spiral != number or foot == ball.at)
      expect foot == world.ball(world.ledger.top_of(number))?.at
      for ball in world.balls {
        if not world.ledger.is_lone(ball.spiral) or ball.is_at_foot() { continue }
        expect disc.overlap(world.disc(ball.spiral)) <= 0
      }
    }
  }
}
