import ../lawns { lawn, rolled_over }
import ../rules/cell { Kind }
import ../slice { layer_at }

test "pointing at a thing on the cut face leads to the place where it was met" {
  (ball, layers) = rolled_over(Kind.all)
  (center, scale) = (vec2(600, 200), F32(each(3, 20)))
  figures = wound_in(ball, layers, center, scale)
  expect figures.map(figure => figure.kind) == Kind.all
  for k, figure in figures {
    along = radius_at((figure.at - center) / scale)

    // A hair inside the end of its layer, so that rounding can't choose the next.
    met = layers[layer_at(ball, along - 0.0001)].from
    expect met == lawn.cell_at(vec2(20 + F32(k) * 20, 75))
  }
}
