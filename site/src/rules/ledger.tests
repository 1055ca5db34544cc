const leaf = Thing { kind: :maple_leaf, look: 1 }
const pebble = Thing { kind: :pebble, look: 2 }
const berry = Thing { kind: :berry, look: 3 }

// Three cells with 70 grams on each, and a bare one.
fn small_lawn(dampness: Percent) -> Ledger {
  var ledger = Ledger(4)
  for at in 0..3 {
    ledger.snow_on(at, 70)
    ledger.set_dampness(at, dampness)
  }

  ledger
}

test "a cell sticks from 50 percent dampness up" {
  dampness = each(0, 49, 50, 100)
  var ledger = small_lawn(dampness)
  ball = ledger.empty_spiral()
  expect ledger.peel(ball, 1) == (dampness >= 50)
  expect ledger.spirals[ball].snow == (if dampness >= 50 { 70 } else { 0 })
}

test "a melting ball gives back its things, last first" {
  var ledger = small_lawn(80)
  ledger.scatter(0, leaf)
  ledger.scatter(2, pebble)
  ledger.scatter(2, berry)
  ball = ledger.empty_spiral()
  for at in 0..3 { expect ledger.peel(ball, at) }
  for at in reverse 0..3 { expect ledger.melt_layer(ball, 3).from == at }
  expect ledger.cells[3].things == [berry, pebble, leaf]
  expect ledger.meltwater == 210
  expect ledger.empty_spiral() == ball
}

test "dye stays in the snow until the last of it melts" {
  var ledger = small_lawn(80)
  dye = Dye { paint: :sky, strength: 90 }
  for at in [0, 3] { ledger.set_dye(at, dye) }
  ledger.melt_cell(0, 69)
  expect ledger.cells[0].dye == dye and ledger.cells[3].dye is none
  ledger.melt_cell(0, 69)
  expect ledger.cells[0].dye is none and ledger.meltwater == 70
}

test "a thing that's moved lands once, on top of its new pile" {
  var ledger = small_lawn(80)
  for (at, thing) in [(0, leaf), (0, pebble), (1, berry)] { ledger.scatter(at, thing) }
  ledger.move_thing(0, 0, 1)
  expect ledger.cells[0].things == [pebble] and ledger.cells[1].things == [berry, leaf]
  expect ledger.scattered == [leaf, pebble, berry]
}
