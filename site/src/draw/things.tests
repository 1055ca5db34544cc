import ../lawns { lawn }

test "every thing on the lawn is drawn once, on its own cell, even in a pile" {
  var world = World(lawn, 1)
  for _ in 0..100 { world.sprinkle(vec2(100, 75), 1) }
  expect world.ledger.cells.any(cell => cell.things.size > 1)

  var drawn = List.filled(lawn.cell_count(), List<Kind>())
  for figure in on_lawn(world) { drawn[lawn.cell_at(figure.at)].push(figure.kind) }
  expect drawn == world.ledger.cells.map(cell => cell.things.map(thing => thing.kind))
}

test "a sliding thing goes from where it was let go to where it rests" {
  thing = Thing { kind: :pebble, look: 0 }
  (resting, slide) = (Figure(thing, vec2(30, 10)), Slide { thing, cell: 0, from: vec2(10, 10) })
  expect resting.partway(slide).at == vec2(10, 10)
  expect resting.partway(Slide { ..slide, progress: 1 }).at == vec2(30, 10)
}
