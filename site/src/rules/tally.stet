// The ledger's totals in whole kilograms, as the page shows them.
import ./ledger { Ledger }

pub data Tally { lawn: Int = 0, balls: Int = 0, meltwater: Int = 0, fallen: Int = 0 }

// Rounding each part by itself could lose a kilogram, so this rounds the running total. Meltwater
// comes first in that total, so that its figure depends on nothing else.
pub fn Tally.of(ledger: Ledger) -> Tally {
  claim result.lawn + result.balls + result.meltwater == result.fallen
  claim is_within_a_kilogram(result.lawn, ledger.cells.sum(cell => cell.snow))
  claim is_within_a_kilogram(result.balls, ledger.spirals.sum(ball => ball.snow))
  claim is_within_a_kilogram(result.meltwater, ledger.meltwater)
  claim is_within_a_kilogram(result.fallen, ledger.fallen)
  claim never panics

  off_lawn = ledger.meltwater + ledger.spirals.sum(ball => ball.snow)
  Tally {
    lawn: ledger.fallen / 1000 - off_lawn / 1000,
    balls: off_lawn / 1000 - ledger.meltwater / 1000,
    meltwater: ledger.meltwater / 1000,
    fallen: ledger.fallen / 1000,
  }
}

spec fn is_within_a_kilogram(kilograms: Int, grams: Int) -> Bool {
  -1000 < kilograms * 1000 - grams < 1000
}

// What someone sees who watches the figures from one frame to the next.
pub proof fn figures_follow_the_snow(before: Ledger, after: Ledger) {
  spec was = Tally.of(before)
  spec now = Tally.of(after)
  spec rolled_up = after.spirals.sum(ball => ball.snow) - before.spirals.sum(ball => ball.snow)

  claim if after.meltwater >= before.meltwater { now.meltwater >= was.meltwater }
  claim if after.fallen >= before.fallen { now.fallen >= was.fallen }

  // While nothing melts, the melted figure stands still, and only rolling moves the rolled one.
  claim if after.meltwater == before.meltwater {
    now.meltwater == was.meltwater
      and (if rolled_up == 0 { now.balls == was.balls })
      and (if rolled_up > 0 { now.balls >= was.balls })
  }
}

test "a snowfall moves neither the melted figure nor the rolled one" {
  var small = Ledger(2)
  for at in 0..2 { small.snow_on(at, 1300) }
  small.set_dampness(0, 80)
  ball = small.empty_spiral()
  expect small.peel(ball, 0)
  small.melt_cell(1, 1300)
  for _ in 0..20 {
    small.snow_on(0, 100)
    expect Tally.of(small) is Tally { balls: 1, meltwater: 1, .. }
  }
}

test "three parts of 1.7 kg are shown as adding up to 5" {
  var small = Ledger(3)
  for at in 0..3 { small.snow_on(at, 1700) }
  small.set_dampness(1, 80)
  ball = small.empty_spiral()
  expect small.peel(ball, 1)
  small.melt_cell(2, 1700)
  expect Tally.of(small) == Tally { lawn: 2, balls: 2, meltwater: 1, fallen: 5 }
}
