// Undo in the middle of a drag, or the instant after one.
import shading { Vec2, vec2 }
import ../session {
  Request, Session, builder, builder_with, carry, center, drag, hint, is_as_before, near_ball,
  nothing_to_undo, outfit, press_at, reach_for, run, step_hand, with_a_busy_yard, world_of,
}
import ../world { add_thing, build_snowman, carrot, dress, middle, pebble_a, spare }

test "Undo sends back what's in the hand, and the rest of that drag carries nothing" {
  var session = builder([200, 80, 20])
  build_snowman(edit world_of(edit session), middle)
  add_thing(edit world_of(edit session), pebble_a, spare)
  drag(edit session, spare, center(session, 2) + vec2(2, -2))
  (before, grip, by_keys) = (copy session, center(session, 2) + vec2(-3, 0), each(true, false))
  if by_keys {
    reach_for(edit session, grip)
    session.handle(:steer(vec2(1, 0)))
    run(edit session, 1)
  } else {
    carry(edit session, grip, grip + vec2(36, 0))
  }

  expect session.world.ledger.load == :ball(2)
  session.handle(:undo)
  expect is_as_before(session, before) and outfit(session, 2).size == 1

  // The hand comes back across the head.
  for k in reverse -10..36 {
    at = session.layout().to_window(grip + vec2(F32(k), 0))
    session.handle(if by_keys { :steer(vec2(-1, 0)) } else { :point(at) })
    for _ in 0..2 { session.step() }
  }

  for request in [if by_keys { Request.steer(none) } else { :release }, :undo] {
    session.handle(request)
    run(edit session, 1)
    expect is_as_before(session, before)
  }

  expect hint(session) == nothing_to_undo
}

test "a drag that has begun within this frame is the carry that's undone" {
  var session = builder([200, 80])
  drag(edit session, center(session, 0), middle)
  before = copy session
  press_at(edit session, center(session, 1))
  for request in [Request.point(vec2(900, 300)), :undo, :release] { session.handle(request) }
  expect is_as_before(session, before)
}

test "a press that hasn't moved yet doesn't fetch a ball that Undo took from under it" {
  var session = builder([80])
  before = copy session
  drag(edit session, center(session, 0), middle)
  press_at(edit session, middle)
  for request in [Request.undo, :point(vec2(900, 300)), :release] { session.handle(request) }
  expect is_as_before(session, before)
}

test "a press that began on nothing doesn't take the ball that Undo puts under it" {
  var session = builder([40])
  home = vec2(40, 120)
  drag(edit session, home, middle)
  press_at(edit session, home)
  run(edit session, 1)
  session.handle(:undo)
  for x in 40..=80 {
    session.handle(:point(session.layout().to_window(vec2(F32(x), 120))))
    session.step()
    expect center(session, 0) == home
    expect hint(session) == "Your hand is empty. Start on a ball or a thing."
  }

  session.handle(:release)
  expect center(session, 0) == home
  expect hint(session) == "Drag a ball onto a heavier one, or a thing onto a ball."
}

test "a press that outlasts a refused Undo still carries, and says where its load will land" {
  var session = builder([80])
  press_at(edit session, center(session, 0))
  for request in [Request.undo, :point(vec2(900, 300))] { session.handle(request) }
  session.step()
  expect hint(session) == "Let go to put it on the lawn."
}

test "the pointer lets go of a ball that Undo takes from it, and of no other" {
  var session = builder([20, 5])
  drag(edit session, center(session, 0), middle)
  session.handle(:choose(:roll))
  rolled = each(0, 1)
  carry(edit session, center(session, rolled), center(session, rolled) + vec2(30, 0))
  spirals = copy session.world.ledger.spirals
  session.handle(:undo)
  run(edit session, 1)
  expect center(session, 0) == vec2(40, 120) and session.world.ledger.spirals[0] == spirals[0]
  expect session.world.balls.size == 2 and (session.hand.held == 1) == (rolled == 1)
}

test "a pointer that's down with Roll doesn't pull at a ball that Undo brings to it, or sets free" {
  var session = builder_with([(80, vec2(40, 30)), (200, vec2(180, 90))])
  expect dress(edit world_of(edit session), 1, carrot, Vec2.zero()) is none
  is_stacked = each(true, false)
  drag(edit session, center(session, 0), if is_stacked { center(session, 1) } else { middle })
  session.handle(:choose(:roll))

  // The first ball lay in the powder, where a press packs nothing.
  pressed = if is_stacked { vec2(186, 94) } else { vec2(36, 27) }
  carry(edit session, pressed, pressed)
  before = copy session.world.ledger.spirals
  session.handle(:undo)
  run(edit session, 2)
  expect (center(session, 0), center(session, 1)) == (vec2(40, 30), vec2(180, 90))
  expect session.world.ledger.spirals == before
}

test "the pointer lets go of a snowman, but keeps the lone ball that a head goes back on" {
  var session = builder([200, 80, 20, 40, 5])
  build_snowman(edit world_of(edit session), middle)
  build_snowman(edit world_of(edit session), vec2(200, 70), balls: [3, 4])
  drag(edit session, center(session, 4), vec2(200, 120))
  session.handle(:choose(:roll))
  pressed = each(0, 3)
  press_at(edit session, center(session, pressed))
  session.handle(:undo)
  expect session.world.ledger.rests_on.get(4) == 3
  expect session.hand.is_pressed == (pressed == 3)
}

test "the pointer keeps a ball whose carry ended just where it began" {
  var session = builder([20])
  for _ in 0..2 { drag(edit session, center(session, 0), vec2(-10, 160)) }
  session.handle(:choose(:roll))
  press_at(edit session, center(session, 0))
  session.handle(:undo)
  expect session.world.origin is none and session.hand.held == 0
}

test "an arrow key rolls a ball on from where Undo has put it" {
  var session = builder_with([(20, vec2(100, 100))])
  drag(edit session, vec2(100, 100), middle)
  for request in [Request.choose(:roll), :steer(vec2(1, 0))] { session.handle(request) }
  run(edit session, 1)
  weight = session.world.ledger.spirals[0].snow
  session.handle(:undo)
  expect center(session, 0) == vec2(100, 100) and session.world.ledger.spirals[0].snow == weight
  run(edit session, 1)
  expect (center(session, 0) - vec2(130, 100)).length() < 2
  expect session.world.ledger.spirals[0].snow > weight and session.world.balls.size == 1
}

// A drag from near one ball, or from the heap, to near another.
data Drag { from: (u8, i8, i8)?, to: (u8, i8, i8), lets_go: Bool }

// What each ball wears and where, in an order that doesn't depend on when it was put on.
fn all_worn(session: Session) -> List<(Size, u16, Int, F32, F32)> {
  session.world.balls
    .flat_map(
      ball => outfit(session, ball.spiral).map(
        ((thing, figure)) => (ball.spiral, thing.look, Int(thing.kind), figure.at.x, figure.at.y)
      )
    )
    .sorted()
}

test "whatever was built before, a winter's carry that's undone at once leaves all as it was" (
  drags: List<Drag>,
) {
  set_time_limit(5m)
  var session = with_a_busy_yard()
  for Drag { from, to, lets_go } in drags {
    before = copy session
    session.handle(
      if from is some((ball, x, y)) {
        :press(near_ball(session, ball, x / 4, y / 4))
      } else {
        :press(session.layout().to_window(spare))
      }
    )
    session.handle(:point(near_ball(session, to.0, to.1, to.2)))
    step_hand(edit session)
    is_carry = session.world.ledger.load != :nothing
    if lets_go { session.handle(:release) }
    if is_carry {
      var undone = copy session
      undone.handle(:undo)
      (now, was) = (undone.world, before.world)
      expect now.discs() == was.discs() and now.ledger.rests_on == was.ledger.rests_on
      expect now.ledger.cells == was.ledger.cells and all_worn(undone) == all_worn(before)
    }

    session.handle(:release)
    session.step()
  }
}
