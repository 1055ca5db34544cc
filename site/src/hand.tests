import ./lawns { lawn }
import ./rules/cell { Kind }
import ./weather { Season }
import ./yard { Yard }

fn drag(edit hand: Hand, edit world: World, from: Vec2, to: Vec2) {
  hand.at = from
  hand.press(edit world)
  hand.at = to
  for _ in 0..180 {
    hand.step(edit world)
    world.step()
  }

  hand.release(edit world)
}

test "a drag packs a ball and brings it along, and the next drag takes the same ball" {
  var world = World(lawn, 1), hand = Hand()
  drag(edit hand, edit world, vec2(120, 30), vec2(160, 60))
  drag(edit hand, edit world, vec2(161, 61), vec2(130, 110))
  expect world.balls.size == 1
  expect (world.balls[0].at - vec2(130, 110)).length() < 1
}

test "however it was left, a ball that has melted is never confused with a later one" {
  var world = World(Yard { columns: 200, rows: 30 }, 1), hand = Hand(at: vec2(100, 15))
  hand.press(edit world)
  expect hand.held == 0
  hand.choose(edit world, each(Tool.roll, Tool.scatter, Tool.pour(:sky)))
  if each(true, false) { hand.release(edit world) }
  world.begin(:thaw)
  while not world.balls.is_empty() {
    hand.step(edit world)
    world.step()
  }

  // The hand waits in the hedge, so the number goes to a ball across the yard.
  hand.at = vec2(100, -5)
  world.begin(:snowfall)
  for _ in 0..16 * 60 {
    hand.step(edit world)
    world.step()
  }

  expect world.pack(vec2(180, 15)) == 0
  if each(true, false) { hand.leave_ball(edit world) }
  hand.choose(edit world, :roll)
  hand.steer(edit world, vec2(1, 0))
  expect hand.held != 0 and hand.at.x < 110
}

test "a press in the powder, or off the lawn, packs nothing" {
  var world = World(lawn, 1), hand = Hand()
  hand.at = each(vec2(30, 24), vec2(-500, 900))
  hand.press(edit world)
  expect world.balls.is_empty()
}

test "scattering stops when the yard has 2,000 things" {
  var world = World(lawn, 1), hand = Hand()
  hand.choose(edit world, :scatter)
  for _ in 0..2100 { hand.press(edit world) }
  expect world.ledger.scattered.size == 2000
}

test "each handful is of one kind, and the next is of another" {
  var world = World(lawn, 1), hand = Hand(at: vec2(100, 75))
  hand.choose(edit world, :scatter)
  for kind in [Kind.maple_leaf, :pebble, :birch_leaf, :berry, :cone, :twig, :carrot, :maple_leaf] {
    known = world.ledger.scattered.size
    hand.press(edit world)
    for _ in 0..6 { hand.step(edit world) }
    hand.release(edit world)
    expect world.ledger.scattered[known..].map(thing => thing.kind) == [kind, kind, kind]
  }
}

test "the thaw waits for a hand that's at work, and not for one that only hovers" {
  var world = World(Yard { columns: 60, rows: 40 }, 1), hand = Hand(at: vec2(50, 10))
  if each(true, false) { hand.press(edit world) }
  for _ in 0..115 * 60 {
    hand.step(edit world)
    world.step()
  }

  expect world.weather.season == if hand.is_pressed { Season.winter } else { Season.thaw }
}
