// Footprints, and the groove that a ball presses into powder. They dent the snow, and move none of
// it.
import shading { Vec2, floor, vec2 }
import ./ball { Ball }
import ./child { Child }
import ./rules/ledger { Ledger }
import ./weather { step_seconds }
import ./yard { Yard }

const pace: F32 = 4.5
const most_prints = 500

// `size` is half of its length and width. `depth` fades from 1 to 0.
pub data Print { at: Vec2, heading: Vec2, size: Vec2, depth: F32 = 1 }

pub type Prints { pub readonly all: List<Print> = [] }

pub fn Prints.new() -> Prints { Prints {} }

// A child's feet come down in turn, one at each pace.
pub fn Prints.follow_child(edit self, child: Child, stride_before: F32) {
  paces = floor(child.stride / pace)
  if paces == floor(stride_before / pace) { return }
  aside = child.heading.perpendicular() * (paces.floor_mod(2) * 3.2 - 1.6)
  @add(Print { at: child.at + aside, heading: child.heading, size: vec2(1.9, 1.05) })
}

// In damp snow, the ball peels its own groove away.
pub fn Prints.follow_ball(edit self, ball: Ball) {
  (heading, width) = (ball.velocity.normalize_or_zero(), ball.radius * 0.6)
  if not ball.is_rolling() or @all.any(print => (print.at - ball.at).length() < width * 0.5) {
    return
  }

  @add(Print { at: ball.at, heading, size: vec2(width, width), depth: 0.5 })
}

fn Prints.add(edit self, print: Print) {
  if @all.size == most_prints { @all.remove(0) }
  @all.push(print)
}

pub fn Prints.step(edit self, ledger: Ledger, yard: Yard, is_snowing: Bool) {
  for edit print in @all {
    print.depth -= step_seconds / (if is_snowing { 5 } else { 150 })
  }

  @all.retain(print => print.depth > 0 and ledger.cells[yard.cell_at(print.at)].snow > 0)
}
