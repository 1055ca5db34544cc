// Undoing the carry of a ball.
import shading { vec2 }
import ../readout { Readout }
import ../refusal { Refusal }
import ../session {
  builder, carry, center, drag, hint, is_as_before, nothing_to_undo, run, world_of,
}
import ../world {
  add_ball, add_thing, build_snowman, carrot, grow, mark_foot, melt_down, middle, move_ball,
  put_face_on, spare, with_balls,
}

test "a ball goes back from the hand, the lawn or another ball, and only once" {
  var world = with_balls([200, 80, 20])
  if each(true, false) {
    expect move_ball(edit world, 2, world.disc(1).center) is none
  }

  var expected = copy world
  expect world.lift(2) is none
  onto: Size? = each(none, some(0), some(1))
  to = world.ball(onto)?.at else vec2(150, 60)
  world.carry(to)
  if each(true, false) {
    expect world.put_down(to) is none

    // Undo doesn't take back that a ball has been built on.
    if onto is some(lower) { mark_foot(edit expected, lower) }
  }

  for answer in [none, some(Refusal.nothing_to_undo)] {
    expect world.undo().refusal == answer
    expect world.balls == expected.balls and world.ledger == expected.ledger
  }
}

test "a lift that's refused isn't a carry" {
  var world = with_balls([200, 80])
  expect move_ball(edit world, 1, world.disc(0).center) is none
  expect world.lift(0) == :not_on_top and world.undo().refusal is none
  expect world.ledger.is_lone(1) and world.balls[1].at == vec2(80, 120)
}

test "a ball doesn't go back on one that it has outgrown, until that has grown too" {
  var world = with_balls([25, 20])
  expect move_ball(edit world, 1, world.disc(0).center) is none
  expect move_ball(edit world, 1, vec2(100, 60)) is none
  grow(edit world, 1, 26)
  before = copy world
  expect world.undo().refusal == :outgrown
  expect world.balls == before.balls and world.ledger == before.ledger
  grow(edit world, 0, 60)
  expect world.undo().refusal is none and world.ledger.rests_on.get(1) == 0
}

test "there's nothing to undo once a carried ball, or the one that it came off, has melted away" {
  var world = with_balls([3, 2])
  expect move_ball(edit world, 1, world.disc(0).center) is none
  expect move_ball(edit world, 1, vec2(100, 60)) is none
  lasting = each(0, 1)
  grow(edit world, lasting, 40)
  world.begin(:thaw)
  while world.balls.size == 2 { world.step() }
  expect add_ball(edit world, 1, vec2(20, 20)) == 1 - lasting
  expect world.undo().refusal == :nothing_to_undo
}

// ## With the player's hand

test "a dressed head that was carried over damp snow goes back on, and leaves no track" {
  var session = builder([200, 80, 20])
  build_snowman(edit world_of(edit session), middle)
  put_face_on(edit world_of(edit session), 2)
  before = copy session
  drag(edit session, center(session, 2) + vec2(-3, 3), vec2(210, 100))
  expect session.world.ledger.is_lone(2)
  session.handle(:undo)
  run(edit session, 1)
  expect is_as_before(session, before) and session.world.prints.all.is_empty()
  expect Readout.of(session).tally == Readout.of(before).tally
}

test "a ball comes back off another, and both roll again" {
  var session = builder([200, 80])
  var expected = copy session
  mark_foot(edit world_of(edit expected), 0)
  drag(edit session, center(session, 1), center(session, 0))
  expect session.world.ledger.is_built_on(0)
  session.handle(:undo)
  expect is_as_before(session, expected)
  session.handle(:choose(:roll))
  for ball in [0, 1] {
    drag(edit session, center(session, ball), center(session, ball) - vec2(0, 30))
    expect center(session, ball).y < 100
  }
}

test "a ball that was refused goes back, and the snowman stays where it is" {
  var session = builder([200, 80, 20, 5])
  build_snowman(edit world_of(edit session), middle)
  before = copy session
  drag(edit session, center(session, 3), center(session, 2))
  expect hint(session) == "Three balls is the most, so this one lands beside."
  session.handle(:undo)
  run(edit session, 1)
  expect is_as_before(session, before)
  expect hint(session) == "Drag a ball onto a heavier one, or a thing onto a ball."
}

test "a head goes back on a ball that has been rolled away, which keeps its track and its snow" {
  var session = builder([200, 20])
  drag(edit session, center(session, 0), middle)
  drag(edit session, center(session, 1), middle)
  drag(edit session, center(session, 1), middle - vec2(40, 0))
  session.handle(:choose(:roll))
  drag(edit session, middle, middle + vec2(20, 0))
  run(edit session, 3)
  rolled = copy session.world
  expect rolled.balls[0].at.x > middle.x + 15 and rolled.ledger.spirals[0].snow > 220_000
  session.handle(:undo)
  expect session.world.ledger.rests_on.get(1) == 0 and session.hand.tool == :roll
  expect session.world.balls.all(ball => ball.at == rolled.balls[0].at)
  expect session.world.ledger.spirals == rolled.ledger.spirals
  expect session.world.ledger.cells == rolled.ledger.cells
}

test "there's nothing to undo in a new yard, or for a new ball with a melted one's number" {
  var session = builder([5])
  before = copy session
  session.handle(:undo)
  expect is_as_before(session, before) and hint(session) == nothing_to_undo
  drag(edit session, center(session, 0), middle)
  session.handle(:begin(:thaw))
  while session.world.weather.season != :winter { session.step() }
  run(edit session, 5)
  session.handle(:choose(:roll))
  drag(edit session, vec2(200, 100), vec2(200, 100))
  packed = copy session
  session.handle(:undo)
  expect session.world.balls.map(ball => ball.spiral) == [0]
  expect is_as_before(session, packed) and hint(session) == nothing_to_undo
}

test "picking up a thing ends the chance to undo a ball's carry" {
  var session = builder([80])
  add_thing(edit world_of(edit session), carrot, spare)
  drag(edit session, center(session, 0), middle)
  moved = copy session
  carry(edit session, spare, vec2(200, 100))
  session.handle(:undo)
  expect is_as_before(session, moved)
}

test "the hint says why a ball stays in the hand, once the one it came off has melted too far" {
  var session = builder([10, 9])
  drag(edit session, center(session, 1), center(session, 0))
  carry(edit session, center(session, 1), middle)
  is_gone = each(true, false)
  melt_down(edit world_of(edit session), 0, if is_gone { 0 } else { 8 })
  session.step()
  session.handle(:undo)
  expect session.world.ledger.load == :ball(1)
  expect hint(session)
    == if is_gone { nothing_to_undo } else { "That ball is now too heavy to go back on top." }
}
