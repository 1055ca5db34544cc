import ../lawns { lawn, rolled_over }
import ../rules/cell { Kind, Thing }
import ../slice { layer_at }
import ../world { World, add_ball, dress }

test "pointing at a thing on the cut face leads to the place where it was met" {
  (ball, layers) = rolled_over(Kind.all)
  (center, scale) = (vec2(600, 200), F32(each(3, 20)))
  figures = wound_in(ball, layers, center, scale)
  expect figures.map(figure => figure.kind) == Kind.all
  for k, figure in figures {
    along = radius_at((figure.at - center) / scale)

    // A hair inside the end of its layer, so that rounding can't choose the next.
    met = layers[layer_at(ball, along - 0.0001)].from
    expect met == lawn.cell_at(vec2(20 + F32(k) * 20, 75))
  }
}

test "things that lay in one pile are all shown, at the same point of the band" {
  (ball, bare) = rolled_over([])
  var layers = copy bare
  layers[700].things = List.filled_by(20, k => Thing { kind: :berry, look: u16(k) })
  figures = wound_in(ball, layers, Vec2.zero(), 1)
  expect figures.size == 20
  for figure in figures {
    expect radius_at(figure.at).is_near(ball.spots[700].radius, 0.001)
  }
}

test "worn things lie in order from the spiral's outer end, whose color they don't change" {
  var world = World(lawn, 1)
  for _ in 0..30 { world.pour(:sky, vec2(175, 130)) }
  expect add_ball(edit world, 3, vec2(175, 130)) == 0
  bare = copy world
  for look in 0..12 {
    expect dress(edit world, 0, Thing { kind: :berry, look: u16(look) }, Vec2.zero()) is none
  }

  (ball, layers) = (world.balls[0], world.ledger.spirals[0].layers)
  along = wound_in(ball, layers, Vec2.zero(), 1).map(figure => radius_at(figure.at))
  expect along.size == 12 and along[0].is_near(ball.radius, 0.001)
  for k in 1..12 { expect along[k - 1] < along[k] < ball.radius + band_width }

  tip = ball.radius + F32(each(0.0, 0.01))
  expect dye_at(ball, layers, tip).a > 0.5
  expect dye_at(ball, layers, tip) == dye_at(bare.balls[0], bare.ledger.spirals[0].layers, tip)
}
