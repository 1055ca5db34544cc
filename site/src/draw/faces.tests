import ../lawns { lawn, rolled_over }
import ../rules/cell { Kind, Thing }
import ../slice { layer_at }

test "pointing at a thing on the cut face leads to the place where it was met" {
  (ball, layers) = rolled_over(Kind.all)
  (center, scale) = (vec2(600, 200), F32(each(3, 20)))
  figures = wound_in(ball, layers, center, scale)
  expect figures.map(figure => figure.kind) == Kind.all
  for k, figure in figures {
    along = radius_at((figure.at - center) / scale)

    // A hair inside the end of its layer, so that rounding can't choose the next.
    met = layers[layer_at(ball, along - 0.0001)].from
    expect met == lawn.cell_at(vec2(20 + F32(k) * 20, 75))
  }
}

test "things that lay in one pile are all shown, at the same point of the band" {
  (ball, bare) = rolled_over([])
  var layers = copy bare
  layers[700].things = List.filled_by(20, k => Thing { kind: :berry, look: u16(k) })
  figures = wound_in(ball, layers, Vec2.zero(), 1)
  expect figures.size == 20
  for figure in figures {
    expect radius_at(figure.at).is_near(ball.spots[700].radius, 0.001)
  }
}
