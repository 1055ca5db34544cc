// Plain lawns for tests to roll on.
import shading { vec2 }
import ./ball { Ball, pack }
import ./rules/cell { Percent }
import ./rules/ledger { Ledger }
import ./yard { Yard }

pub const lawn = Yard { columns: 200, rows: 150 }

pub fn snowy(dampness: Percent = 80) -> Ledger {
  var ledger = Ledger(lawn.cell_count())
  for at in 0..lawn.cell_count() {
    ledger.snow_on(at, 70)
    ledger.set_dampness(at, dampness)
  }

  ledger
}

// A new ball, halfway down the lawn.
pub fn packed_at(edit ledger: Ledger, x: F32) -> Ball {
  pack(edit ledger, lawn, vec2(x, 75)) else panic("the snow there won't pack")
}

pub fn roll_right(edit ball: Ball, edit ledger: Ledger, to_x: F32) {
  while ball.at.x < to_x {
    ball.push(vec2(500, 0))
    ball.roll(edit ledger, lawn)
  }
}
