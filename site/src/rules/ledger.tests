const leaf = Thing { kind: :maple_leaf, look: 1 }
const pebble = Thing { kind: :pebble, look: 2 }
const berry = Thing { kind: :berry, look: 3 }

// Three cells with 70 grams on each, and a bare one.
fn small_lawn(dampness: Percent) -> Ledger {
  var ledger = Ledger(4)
  for at in 0..3 {
    ledger.snow_on(at, 70)
    ledger.set_dampness(at, dampness)
  }

  ledger
}

test "a cell sticks from 50 percent dampness up" {
  dampness = each(0, 49, 50, 100)
  var ledger = small_lawn(dampness)
  ball = ledger.empty_spiral()
  expect ledger.peel(ball, 1) == (dampness >= 50)
  expect ledger.spirals[ball].snow == (if dampness >= 50 { 70 } else { 0 })
}

test "a melting ball gives back its things, last first" {
  var ledger = small_lawn(80)
  ledger.scatter(0, leaf)
  ledger.scatter(2, pebble)
  ledger.scatter(2, berry)
  ball = ledger.empty_spiral()
  for at in 0..3 { expect ledger.peel(ball, at) }
  for at in reverse 0..3 { expect ledger.melt_layer(ball, 3).from == at }
  expect ledger.cells[3].things == [berry, pebble, leaf]
  expect ledger.meltwater == 210
  expect ledger.empty_spiral() == ball
}

test "dye stays in the snow until the last of it melts" {
  var ledger = small_lawn(80)
  dye = Dye { paint: :sky, strength: 90 }
  for at in [0, 3] { ledger.set_dye(at, dye) }
  ledger.melt_cell(0, 69)
  expect ledger.cells[0].dye == dye and ledger.cells[3].dye is none
  ledger.melt_cell(0, 69)
  expect ledger.cells[0].dye is none and ledger.meltwater == 70
}

test "a thing that's moved lands once, on top of its new pile" {
  var ledger = small_lawn(80)
  for (at, thing) in [(0, leaf), (0, pebble), (1, berry)] { ledger.scatter(at, thing) }
  ledger.move_thing(0, 0, 1)
  expect ledger.cells[0].things == [pebble] and ledger.cells[1].things == [berry, leaf]
  expect ledger.scattered == [leaf, pebble, berry]
}

// A ball of each weight, numbered in that order. Each has one layer, from the cell of its number.
fn with_balls(weights: [Grams]) -> Ledger {
  var ledger = Ledger(weights.size)
  for at, weight in weights {
    ledger.snow_on(at, weight)
    ledger.set_dampness(at, 80)
    ball = ledger.empty_spiral()
    expect ledger.peel(ball, at)
  }

  ledger
}

fn build(edit ledger: Ledger, ball: Size, over: Size) -> StackRefusal? {
  expect ledger.lift(ball) is none
  top = ledger.top_of(over)
  refusal = ledger.why_not_stack(ball, top)
  if refusal is none { ledger.stack(ball, top) } else { ledger.set_down() }
  refusal
}

test "a ball goes only on one that's heavier, to the gram" {
  weight = each(19_999, 20_000, 20_001)
  var ledger = with_balls([20_000, weight])
  expect build(edit ledger, 1, 0) == if weight == 19_999 { none } else { StackRefusal.too_heavy }
  expect ledger.is_lone(1) == (weight != 19_999)
}

test "a ball is weighed against the top of a snowman, and a fourth is refused" {
  var ledger = with_balls([200_000, 80_000, 20_000, 5000, 1000])
  expect build(edit ledger, 2, 0) is none
  expect build(edit ledger, 1, 0) == :too_heavy
  expect build(edit ledger, 3, 0) is none
  expect build(edit ledger, 4, each(0, 2, 3)) == :too_tall
  expect ledger.rests_on == Map.of_pairs([(2, 0), (3, 2)])
}

test "a snowman comes apart from the top, and its bottom ball is then lone" {
  var ledger = with_balls([200_000, 80_000, 20_000])
  for ball in [1, 2] { expect build(edit ledger, ball, 0) is none }
  for top in [2, 1] {
    for lower in 0..top { expect ledger.lift(lower) == :not_on_top }
    expect not ledger.is_lone(0)
    expect ledger.lift(top) is none
    ledger.set_down()
  }

  expect ledger.is_lone(0)
}

test "a ball that melts away leaves its snowman, or the hand" {
  var ledger = with_balls([200_000, 80_000])
  expect ledger.lift(1) is none
  if each(true, false) { ledger.stack(1, 0) }
  expect ledger.melt_layer(1, 0).snow == 80_000
  expect ledger.rests_on.is_empty() and ledger.load == :nothing
}

test "what's worn melts out before what's wound in, and a thing that's moved comes first of all" {
  var ledger = small_lawn(80)
  for (at, thing) in [(0, leaf), (1, pebble), (1, berry)] { ledger.scatter(at, thing) }
  ball = ledger.empty_spiral()
  expect ledger.peel(ball, 0)
  for _ in 0..2 {
    ledger.pick_up(1, 0)
    ledger.put_on(ball)
  }

  ledger.take_off(ball, 1)
  ledger.put_on(ball)
  expect ledger.spirals[ball].worn == 2 and ledger.spirals[ball].snow == 70
  if each(true, false) {
    expect ledger.peel(ball, 2) and ledger.spirals[ball].worn == 0
  }

  while ledger.spirals[ball].layers.size > 0 { _ = ledger.melt_layer(ball, 3) }
  expect ledger.cells[3].things == [pebble, berry, leaf]
}

test "the thing that was last put down is followed past its twins, by wind, ball and thaw" {
  var ledger = small_lawn(80)
  for at in [0, 1, 1, 2, 3] { ledger.scatter(at, berry) }
  ledger.pick_up(0, 0)
  ledger.lay(1)
  ledger.scatter(1, berry)
  expect ledger.last_put == Place.lying(1, 2)
  for (position, to, expected) in [
    (3, 0, Place.lying(1, 2)), (0, 0, :lying(1, 1)), (1, 2, :lying(2, 1)),
  ] {
    ledger.move_thing(1, position, to)
    expect ledger.last_put == expected
  }

  for _ in 0..2 { ledger.scatter(2, berry) }
  ball = ledger.empty_spiral()
  for at in [0, 2, 1] { expect ledger.peel(ball, at) }
  _ = ledger.melt_layer(ball, 0)
  expect ledger.last_put == Place.in_ball(ball, 1, 1)
  _ = ledger.melt_layer(ball, 3)
  expect ledger.last_put == Place.lying(3, 3)
}
