import shading { vec2 }
import ./lawns { lawn, snowy }

test "the wind moves leaves and strays, and leaves a pebble that's in the open" {
  var ledger = snowy(), luck = Dice(1)
  (open, shaded) = (lawn.cell_at(vec2(110, 30)), lawn.cell_at(vec2(30, 24)))
  (pebble, pot) = (Thing { kind: :pebble, look: 0 }, Thing { kind: :pot, look: 0 })
  ledger.scatter(open, Thing { kind: :birch_leaf, look: 0 })
  ledger.scatter(open, pebble)
  ledger.scatter(shaded, pot)

  slides = blow(edit ledger, lawn, edit luck)
  expect slides.size == 2 and slides.all(slide => ledger.cells[slide.cell].things == [slide.thing])
  expect ledger.cells[open].things == [pebble]
  expect ledger.cells[lawn.cell_at(first_place(:cherry) * lawn.size())].things == [pot]
}
