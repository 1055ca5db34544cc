import ./lawns { lawn, packed_at, snowy }

test "a ball leaves a groove in powder, and none in damp snow" {
  dampness = each(20, 80)
  var ledger = snowy(), rolled = packed_at(edit ledger, 10), prints = Prints()
  for at in 0..lawn.cell_count() { ledger.set_dampness(at, dampness) }
  for _ in 0..60 {
    rolled.push(vec2(30, 0))
    rolled.roll(edit ledger, lawn)
    prints.follow_ball(rolled)
    prints.step(ledger, lawn, false)
  }

  expect prints.all.is_empty() == (dampness == 80)
}

test "footprints fall on each side in turn, and new snow fills them in" {
  var prints = Prints()
  for x in 1..=14 {
    at = vec2(F32(x), 50)
    prints.follow_child(Child { at, goal: at, stride: at.x }, at.x - 1)
  }

  expect prints.all.map(print => print.at.y > 50) == [true, false, true]
  ledger = snowy()
  for _ in 0..6 * 60 { prints.step(ledger, lawn, true) }
  expect prints.all.is_empty()
}
