// The ledger's totals in whole kilograms, as the page shows them.
import ./ledger { Ledger }

pub data Tally { lawn: Int = 0, balls: Int = 0, meltwater: Int = 0, fallen: Int = 0 }

// Rounding each part by itself could lose a kilogram, so this rounds the running total.
pub fn Tally.of(ledger: Ledger) -> Tally {
  claim result.lawn + result.balls + result.meltwater == result.fallen
  claim is_within_a_kilogram(result.lawn, ledger.cells.sum(cell => cell.snow))
  claim is_within_a_kilogram(result.balls, ledger.spirals.sum(ball => ball.snow))
  claim is_within_a_kilogram(result.meltwater, ledger.meltwater)
  claim is_within_a_kilogram(result.fallen, ledger.fallen)

  on_lawn = ledger.cells.sum(cell => cell.snow)
  frozen = on_lawn + ledger.spirals.sum(ball => ball.snow)
  Tally {
    lawn: on_lawn / 1000,
    balls: frozen / 1000 - on_lawn / 1000,
    meltwater: (frozen + ledger.meltwater) / 1000 - frozen / 1000,
    fallen: ledger.fallen / 1000,
  }
}

spec fn is_within_a_kilogram(kilograms: Int, grams: Int) -> Bool {
  -1000 < kilograms * 1000 - grams < 1000
}

test "three parts of 1.7 kg are shown as adding up to 5" {
  var small = Ledger(3)
  for at in 0..3 { small.snow_on(at, 1700) }
  small.set_dampness(1, 80)
  ball = small.empty_spiral()
  expect small.peel(ball, 1)
  small.melt_cell(2, 1700)
  expect Tally.of(small) == Tally { lawn: 1, balls: 2, meltwater: 2, fallen: 5 }
}
