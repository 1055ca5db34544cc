// Plain lawns for tests to roll on.
import shading { vec2 }
import ./ball { Ball, pack }
import ./rules/cell { Kind, Percent, Thing }
import ./rules/ledger { Ledger }
import ./rules/spiral { Layer }
import ./yard { Yard }

pub const lawn = Yard { columns: 200, rows: 150 }

pub fn snowy(dampness: Percent = 80) -> Ledger {
  var ledger = Ledger(lawn.cell_count())
  for at in 0..lawn.cell_count() {
    ledger.snow_on(at, 70)
    ledger.set_dampness(at, dampness)
  }

  ledger
}

// A new ball, halfway down the lawn.
pub fn packed_at(edit ledger: Ledger, x: F32) -> Ball {
  pack(edit ledger, lawn, vec2(x, 75)) else panic("the snow there won't pack")
}

pub fn roll_right(edit ball: Ball, edit ledger: Ledger, to_x: F32) {
  while ball.at.x < to_x {
    ball.push(vec2(500, 0))
    ball.roll(edit ledger, lawn)
  }
}

// A ball and its layers, once it has gathered a thing of each kind from x = 20, 40, 60 and so on.
pub fn rolled_over(kinds: [Kind]) -> (Ball, List<Layer>) {
  var ledger = snowy()
  for k, kind in kinds {
    ledger.scatter(lawn.cell_at(vec2(20 + F32(k) * 20, 75)), Thing { kind, look: u16(k) })
  }

  var rolled = packed_at(edit ledger, 10)
  roll_right(edit rolled, edit ledger, 185)
  (rolled, ledger.spirals[rolled.spiral].layers)
}
