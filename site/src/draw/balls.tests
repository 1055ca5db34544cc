import ../lawns { lawn, packed_at, roll_right, snowy }
import ../rules/cell { Thing }
import ../snowman { disc_of }
import ../world { build_snowman, move_ball, with_balls }
import ../yard { Yard }

test "a pebble rides over the top of a ball, on the side that it was met on" {
  aside = F32(each(-2.5, 2.5))
  var ledger = snowy(), rolled = packed_at(edit ledger, 10), seen = List<Vec2>()
  ledger.scatter(lawn.cell_at(vec2(80, 75 + aside)), Thing { kind: :pebble, look: 0 })
  while rolled.at.x < 110 {
    roll_right(edit rolled, edit ledger, rolled.at.x + 1)
    (_, stuck) = surface(rolled, ledger.spirals[0].layers, disc_of(rolled, ledger))
    for figure in stuck { seen.push(figure.at - rolled.at) }
  }

  expect seen.size > 5 and seen.all(offset => offset.y * aside > 0)
  for k in 1..seen.size { expect seen[k].x > seen[k - 1].x }
}

test "a snowman's head is shown over its body, and its shadow falls beyond the body's" {
  var world = with_balls([200, 80, 20])
  build_snowman(edit world, vec2(100, 70))
  shown = world.balls.map(one => Shown.of(one, world.ledger))
  for k in 1..3 {
    (upper, lower) = (shown[k], shown[k - 1])
    expect upper.disc.center.x == 100
      and upper.disc.center.y < lower.disc.center.y - lower.disc.radius
    expect upper.disc.overlap(lower.disc) > 1
    expect (upper.shadow().center - lower.shadow().center).dot(shadow_direction) > lower.disc.radius
  }
}

test "a carried ball is shown higher and larger, and away from its shadow" {
  var world = with_balls([20])
  lying = Shown.of(world.balls[0], world.ledger)
  expect world.lift(0) is none
  lifted = Shown.of(world.balls[0], world.ledger)
  expect lifted.disc.center.y < lying.disc.center.y - 3 and lifted.disc.radius > lying.disc.radius
  expect lifted.shadow().center.y > lying.shadow().center.y + 3
}

test "each ball is drawn once, and one that overlaps a snowman is drawn with it, by its size" {
  var world = with_balls([200, 80, 20, 40, 5, 10], ground: Yard.shaped_for(1.6))
  expect move_ball(edit world, 3, vec2(100, 50)) is none
  build_snowman(edit world, vec2(100, 70))
  expect world.lift(5) is none
  world.carry(vec2(100, 70))
  tiers = Tiers.of(world)
  expect tiers.on_lawn.map(shown => shown.number) == [4]
  expect tiers.upright.map(shown => shown.number) == [0, 1, 3, 2]
  expect tiers.carried.map(shown => shown.number) == [5] and tiers.shadows.size == 6
}
