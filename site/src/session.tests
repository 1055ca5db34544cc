// Helpers that set up a visit, play in it and look at it, for the tests of every subject. They're
// here since only this file may write a Session's fields.
import ./draw/outfits
import ./draw/things { Figure }
import ./readout { Readout }
import ./rules/cell { Thing }
import ./world { add_ball, add_thing, berry, build_snowman, dress, face, spare, with_balls }

// For a test to arrange the yard without using the player's hand.
pub fn world_of(session: Session) -> edit World { session.world }

pub fn run(edit session: Session, seconds: Int) {
  for _ in 0..seconds * 60 { session.step() }
}

// The hand acts, but no time passes in the yard.
pub fn step_hand(edit session: Session) { session.hand.step(edit session.world) }

// ## Visits

// The children have balls 0 and 1, and the player has just let go of ball 2.
pub fn with_a_ball() -> Session {
  var session = Session(vec2(800, 500), 1)
  session.handle(:press(vec2(300, 430)))
  session.handle(:point(vec2(560, 430)))
  run(edit session, 3)
  session.handle(:release)
  session
}

pub const rested = vec2(920, 660)

// The player's ball has come to rest under that pixel, and is on the plate.
pub fn with_a_resting_ball() -> Session {
  var session = Session(vec2(1200, 750), 1)
  session.handle(:press(vec2(620, 660)))
  session.handle(:point(rested))
  run(edit session, 5)
  session.handle(:release)
  run(edit session, 2)
  session
}

// A visit with no children, a ball of each weight, and Build in hand.
pub fn builder(kilograms: [Int], window: Vec2 = vec2(1200, 750)) -> Session {
  world = with_balls(kilograms, ground: Yard.shaped_for(window.x / window.y))
  var session = Session { world, hand: Hand(), window }
  session.handle(:choose(:build))
  session.step()
  session
}

// A builder whose balls have been carried to these places.
pub fn builder_with(balls: [(Int, Vec2)]) -> Session {
  var session = builder([])
  for k, (kilograms, at) in balls {
    _ = add_ball(edit session.world, kilograms, at, source: vec2(20 + F32(k) * 15, 125))
  }

  session
}

// A dressed snowman at the hedge, a lone ball, and a heap of twigs.
pub fn with_a_busy_yard() -> Session {
  var session = builder([30, 10, 1, 4])
  build_snowman(edit session.world, vec2(240, 10))
  for look in 0..20 {
    add_thing(edit session.world, Thing { kind: :twig, look: u16(look) }, spare)
    _ = dress(edit session.world, 2 - look / 14, berry, vec2(1, 0))
  }

  session
}

// ## Playing

// These take places in the yard, in cells.

pub fn press_at(edit session: Session, at: Vec2) {
  session.handle(:press(session.layout().to_window(at)))
}

// Drags from one place in the yard to another, and leaves the pointer down.
pub fn carry(edit session: Session, from: Vec2, to: Vec2) {
  press_at(edit session, from)
  for k in 1..=30 {
    session.handle(:point(session.layout().to_window(from.mix(to, F32(k) / 30))))
    session.step()
  }
}

pub fn drag(edit session: Session, from: Vec2, to: Vec2) {
  carry(edit session, from, to)
  session.handle(:release)
  run(edit session, 1)
}

pub fn drag_face_onto(edit session: Session, ball: Size) {
  for (thing, offset) in face {
    add_thing(edit session.world, thing, spare)
    drag(edit session, spare, center(session, ball) + offset)
  }
}

// A pixel that's near one of the balls, for tests that draw their places.
pub fn near_ball(session: Session, ball: u8, x: i8, y: i8) -> Vec2 {
  discs = session.world.discs()
  from = if discs.is_empty() { spare } else { discs[Int(ball) % discs.size].1.center }
  session.layout().to_window(from + vec2(F32(x), F32(y)) / 6)
}

pub fn reach_for(edit session: Session, goal: Vec2) {
  session.handle(:shift(true))
  session.step()
  while (goal - session.hand.at).length() > 1 {
    session.handle(:steer(goal - session.hand.at))
    session.step()
  }

  session.handle(:steer(none))
  session.handle(:shift(false))
}

pub fn carry_by_keys(edit session: Session, from: Vec2, to: Vec2) {
  reach_for(edit session, from)
  while (to - session.hand.at).length() > 1 {
    session.handle(:steer(to - session.hand.at))
    session.step()
  }

  session.handle(:steer(none))
}

// ## Looking

pub const nothing_to_undo = "There's nothing to undo."

pub fn hint(session: Session) -> Text { Readout.of(session).hint }

pub fn center(session: Session, ball: Size) -> Vec2 { session.world.disc(ball).center }

pub fn gap_between(session: Session, one: Size, other: Size) -> F32 {
  -session.world.disc(one).overlap(session.world.disc(other))
}

// Each thing that a ball wears, and where it's drawn.
pub fn outfit(session: Session, number: Size) -> List<(Thing, Figure)> {
  (world, inside) = (session.world, session.world.ledger.spirals[number])
  ball = world.ball(number) else panic("that ball has melted")
  figures = outfits.figures(ball, inside, center(session, number))
  List.filled_by(inside.worn, k => (inside.layers[inside.wound() + k].things[0], figures[k]))
}

// Whether every ball and thing is as it was, and the lawn has the same snow.
pub fn is_as_before(now: Session, before: Session) -> Bool {
  (ledger, was) = (now.world.ledger, before.world.ledger)
  now.world.balls == before.world.balls
    and (ledger.spirals, ledger.rests_on, ledger.load) == (was.spirals, was.rests_on, was.load)
    and ledger.cells.map(cell => cell.snow) == was.cells.map(cell => cell.snow)
    and ledger.cells.map(cell => cell.things) == was.cells.map(cell => cell.things)
}

// Nothing but the ball's things is moving, and no two of them may fall at once.
pub fn dropped_by_thaw(take session: Session, ball: Size = 0) -> List<Thing> {
  var dropped = List<Thing>()
  session.handle(:begin(:thaw))
  while session.world.ball(ball) is not none {
    session.step()
    falling = session.world.thaw.slides.filter(slide => slide.progress == 0)
    expect falling.size <= 1
    for slide in falling { dropped.push(slide.thing) }
  }

  dropped
}
