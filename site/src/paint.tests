import ./lawns { lawn, snowy }

test "a new color covers the old one only where it's poured" {
  var ledger = snowy()
  pour(edit ledger, lawn, :sky, vec2(20, 20), 10)
  pour(edit ledger, lawn, :lemon, vec2(20, 20), 3)
  seen = [20, 25, 31].map(x => ledger.cells[20 * 200 + x].dye?.paint)
  expect seen == [some(Paint.lemon), some(Paint.sky), none]
}

test "the pots spill a pool of every color" {
  var ledger = snowy(), luck = Dice(1)
  set_out_pots(edit ledger, lawn, edit luck)
  var spills = tip_pots(ledger, lawn)
  for edit spill in spills {
    while spill.is_running() { spill.step(edit ledger, lawn, edit luck) }
  }

  for paint in Paint.all {
    expect ledger.cells.count(cell => cell.dye?.paint == paint) > 200
  }
}
