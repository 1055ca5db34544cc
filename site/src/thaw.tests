import shading { vec2 }
import ./lawns { lawn, packed_at, roll_right, snowy }
import ./paint { pour }

test "what was gathered last is dropped first, and lies in the widest ring" {
  var ledger = snowy(), thaw = Thaw()
  for look in 0..5 {
    ledger.scatter(lawn.cell_at(vec2(20 + F32(look) * 30, 75)), Thing {
      kind: :pebble,
      look: u16(look),
    })
  }

  var rolled = packed_at(edit ledger, 10)
  roll_right(edit rolled, edit ledger, 150)
  while rolled.radius > 0 { thaw.melt(edit rolled, edit ledger, lawn, 1) }

  expect thaw.slides.map(slide => slide.thing.look) == [4, 3, 2, 1, 0]
  expect thaw.slides.all(slide => ledger.cells[slide.cell].things == [slide.thing])
  distances = thaw.slides.map(slide => (lawn.center_of(slide.cell) - rolled.at).length())
  for k in 1..5 { expect distances[k] < distances[k - 1] }
}

test "each color leaves a whole ring, inside that of the color that was met after it" {
  var ledger = snowy(), thaw = Thaw()
  pour(edit ledger, lawn, :cherry, vec2(40, 75), 10)
  pour(edit ledger, lawn, :sky, vec2(120, 75), 10)
  var rolled = packed_at(edit ledger, 10)
  roll_right(edit rolled, edit ledger, 150)
  while rolled.radius > 0 { thaw.melt(edit rolled, edit ledger, lawn, 1) }

  expect thaw.stains.all(
    stain => (stain.paint == :cherry) == ((stain.at - rolled.at).length() < 13)
  )
  for k in 0..12 {
    outward = direction(F32(k) * 0.52)
    on_side =
      thaw.stains.filter(stain => (stain.at - rolled.at).normalize_or_zero().dot(outward) > 0.98)
    expect on_side.any(stain => stain.paint == :cherry)
      and on_side.any(stain => stain.paint == :sky)
  }
}

// Nine pebbles in a row, each in a splash of paint, rolled up until the hedge stops the ball.
fn rolled_to_the_hedge(edit ledger: Ledger) -> Ball {
  for look in 1..=9 {
    at = vec2(F32(look) * 20, 75)
    ledger.scatter(lawn.cell_at(at), Thing { kind: :pebble, look: u16(look) })
    pour(edit ledger, lawn, Paint.all[look % 5], at, 3)
  }

  var rolled = packed_at(edit ledger, 10)
  for _ in 0..600 {
    rolled.push(vec2(500, 0))
    rolled.roll(edit ledger, lawn)
  }

  rolled
}

test "beside the hedge and in a corner, the latest finds still lie outermost, on their own color" {
  var ledger = snowy(), thaw = Thaw(), rolled = rolled_to_the_hedge(edit ledger)
  rolled.at = lawn.keep_inside(vec2(F32(each(200, 100, 0)), F32(each(75, 0, 150))), rolled.radius)
  while rolled.radius > 0 { thaw.melt(edit rolled, edit ledger, lawn, 1) }

  expect thaw.slides.map(slide => slide.thing.look) == [9, 8, 7, 6, 5, 4, 3, 2, 1]
  distances = thaw.slides.map(slide => (lawn.center_of(slide.cell) - rolled.at).length())
  for k in 1..9 { expect distances[k] < distances[k - 1] }
  for slide in thaw.slides {
    color = Paint.all[Int(slide.thing.look) % 5]
    expect ledger.cells[slide.cell].things == [slide.thing]
    expect thaw.stains.any(stain => stain.paint == color and lawn.cell_at(stain.at) == slide.cell)
  }

  for stain in thaw.stains {
    expect (lawn.keep_inside(stain.at, 3) - stain.at).length() < 0.001
    expect stain.along.cross((stain.at - rolled.at).normalize_or_zero()).abs().is_near(1, 0.001)
  }
}

test "in the open, even nine things land on every side of the ball" {
  var ledger = snowy(), thaw = Thaw(), rolled = rolled_to_the_hedge(edit ledger)
  rolled.at = vec2(100, 75)
  while rolled.radius > 0 { thaw.melt(edit rolled, edit ledger, lawn, 1) }

  sides = thaw.slides.map(slide => (lawn.center_of(slide.cell) - rolled.at).normalize_or_zero())
  for k in 0..12 {
    expect sides.any(side => side.dot(direction(F32(k) * 0.52)) > 0.85)
  }
}

test "a ball doesn't melt in the cold" {
  var ledger = snowy(), thaw = Thaw(), rolled = packed_at(edit ledger, 10)
  for _ in 0..600 { thaw.melt(edit rolled, edit ledger, lawn, 0) }
  expect ledger.meltwater == 0
}

// The new layers are thinner than the one that the thaw had begun to soften.
test "once a thaw has been cut short, a ball keeps even the thinnest snow that it gathers" {
  var ledger = snowy(), thaw = Thaw(), rolled = packed_at(edit ledger, 10)
  thaw.melt(edit rolled, edit ledger, lawn, 1)
  for at in 0..lawn.cell_count() { ledger.melt_cell(at, 69) }
  roll_right(edit rolled, edit ledger, 30)
  melted = ledger.meltwater
  thaw.melt(edit rolled, edit ledger, lawn, 0)
  expect ledger.meltwater == melted
}
