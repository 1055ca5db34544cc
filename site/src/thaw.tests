import shading { vec2 }
import ./lawns { lawn, packed_at, roll_right, snowy }
import ./paint { pour }

test "what was gathered last is dropped first, and lies in the widest ring" {
  var ledger = snowy(), thaw = Thaw()
  for look in 0..5 {
    ledger.scatter(lawn.cell_at(vec2(20 + F32(look) * 30, 75)), Thing {
      kind: :pebble,
      look: u16(look),
    })
  }

  var rolled = packed_at(edit ledger, 10)
  roll_right(edit rolled, edit ledger, 150)
  while rolled.radius > 0 { thaw.melt(edit rolled, edit ledger, lawn, 1) }

  expect thaw.slides.map(slide => slide.thing.look) == [4, 3, 2, 1, 0]
  expect thaw.slides.all(slide => ledger.cells[slide.cell].things == [slide.thing])
  distances = thaw.slides.map(slide => (lawn.center_of(slide.cell) - rolled.at).length())
  for k in 1..5 { expect distances[k] < distances[k - 1] }
}

test "each color leaves a whole ring, inside that of the color that was met after it" {
  var ledger = snowy(), thaw = Thaw()
  pour(edit ledger, lawn, :cherry, vec2(40, 75), 10)
  pour(edit ledger, lawn, :sky, vec2(120, 75), 10)
  var rolled = packed_at(edit ledger, 10)
  roll_right(edit rolled, edit ledger, 150)
  while rolled.radius > 0 { thaw.melt(edit rolled, edit ledger, lawn, 1) }

  expect thaw.stains.all(
    stain => (stain.paint == :cherry) == ((stain.at - rolled.at).length() < 13)
  )
  for k in 0..12 {
    outward = direction(F32(k) * 0.52)
    on_side =
      thaw.stains.filter(stain => (stain.at - rolled.at).normalize_or_zero().dot(outward) > 0.98)
    expect on_side.any(stain => stain.paint == :cherry)
      and on_side.any(stain => stain.paint == :sky)
  }
}

test "a ball doesn't melt in the cold" {
  var ledger = snowy(), thaw = Thaw(), rolled = packed_at(edit ledger, 10)
  for _ in 0..600 { thaw.melt(edit rolled, edit ledger, lawn, 0) }
  expect ledger.meltwater == 0
}
