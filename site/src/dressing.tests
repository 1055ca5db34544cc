// Putting things on a ball, and what then becomes of them.
import shading { Vec2, vec2 }
import ./readout { Readout }
import ./rules/cell { Thing }
import ./session {
  Session, builder, carry_by_keys, center, drag, drag_face_onto, dropped_by_thaw, hint, run,
  world_of,
}
import ./target { Target }
import ./world {
  add_ball, add_thing, berry, build_snowman, carrot, clean_snow, cone, dress, leaf, pebble_a,
  pebble_b, spare,
}

fn with_a_dressed_head() -> Session {
  var session = builder([])
  add_thing(edit world_of(edit session), leaf, clean_snow)
  add_thing(edit world_of(edit session), berry, clean_snow + vec2(5, 0))
  expect add_ball(edit world_of(edit session), 20, clean_snow) == 0
  drag_face_onto(edit session, 0)
  drag(edit session, clean_snow + vec2(-2, -2), clean_snow + vec2(-1, -4))
  session
}

test "worn things are a ball's latest finds, in its caption and in a thaw" {
  var session = with_a_dressed_head()
  drag(edit session, clean_snow + vec2(2, -2), clean_snow + vec2(2.5, -2))
  expect Readout.of(session).caption?.contents == "1 maple leaf, 2 pebbles, 1 berry, 1 carrot"
  expect dropped_by_thaw(session) == [pebble_a, carrot, pebble_b, berry, leaf]
}

test "more snow winds in what a ball wore, and it can then wear twelve new things" {
  var session = with_a_dressed_head()
  (start, end) = (vec2(65, 140), vec2(90, 140))
  add_thing(edit world_of(edit session), cone, vec2(80, 140))
  drag(edit session, clean_snow + vec2(-2, 4), start)
  expect Target.under(session.world, start + vec2(0, 1)) is some(:worn(0, _))
  session.handle(:choose(:roll))
  drag(edit session, start, end)
  run(edit session, 3)
  expect dropped_by_thaw(session) == [cone, pebble_a, carrot, pebble_b, berry, leaf]

  ground = session.world.yard
  for cell in ground.cells_within(center(session, 0), 5) {
    expect Target.under(session.world, ground.center_of(cell)) == :ball(0)
  }

  session.handle(:choose(:build))
  for look in 10..=22 {
    add_thing(edit world_of(edit session), Thing { kind: :berry, look: u16(look) }, spare)
    drag(edit session, spare, center(session, 0))
  }

  expect session.world.ledger.spirals[0].worn == 12
  expect hint(session) == "A ball wears twelve things at most, so this one falls."
  thirteenth = Thing { kind: :berry, look: 22 }
  fell = session.world.ledger.cells.find_where(cell => cell.things.has(thirteenth))
    else panic("it's lost")
  expect 1 < session.world.disc(0).distance_to(ground.center_of(fell)) < 6
}

test "with 2,000 things in the yard, Build still carries a carrot to a head, by pointer or keys" {
  var session = builder([200, 80, 20])
  build_snowman(edit world_of(edit session), vec2(150, 70))
  add_thing(edit world_of(edit session), carrot, spare)
  for _ in 0..2000 { world_of(edit session).sprinkle(vec2(150, 100), 0) }
  if each(true, false) {
    drag(edit session, spare, center(session, 2))
  } else {
    carry_by_keys(edit session, spare, center(session, 2))
  }

  expect session.world.ledger.spirals[2].layers.last()?.things == [carrot]
  expect session.world.ledger.scattered.size == 2000
}

test "a worn thing can be dragged off any ball, and lies inside the hedge" {
  var session = builder([200, 80, 20])
  build_snowman(edit world_of(edit session), vec2(150, 70))
  ball = each(0..3)
  expect dress(edit world_of(edit session), ball, carrot, Vec2.zero()) is none
  drag(edit session, center(session, ball), vec2(-8, 90.5))
  expect session.world.ledger.spirals[ball].worn == 0
  expect session.world.ledger.cells[session.world.yard.cell_at(vec2(3, 90))].things == [carrot]
}
