import ../lawns { lawn, packed_at, roll_right, snowy }
import ../rules/cell { Thing }

test "a pebble rides over the top of a ball, on the side that it was met on" {
  aside = F32(each(-2.5, 2.5))
  var ledger = snowy(), rolled = packed_at(edit ledger, 10), seen = List<Vec2>()
  ledger.scatter(lawn.cell_at(vec2(80, 75 + aside)), Thing { kind: :pebble, look: 0 })
  while rolled.at.x < 110 {
    roll_right(edit rolled, edit ledger, rolled.at.x + 1)
    (_, stuck) = surface(rolled, ledger.spirals[0].layers)
    for figure in stuck { seen.push(figure.at - rolled.at) }
  }

  expect seen.size > 5 and seen.all(offset => offset.y * aside > 0)
  for k in 1..seen.size { expect seen[k].x > seen[k - 1].x }
}
