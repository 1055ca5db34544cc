// Where the load of a carry was picked up, which is where Undo sends it.
import shading { Vec3 }
import ../ball { Ball }
import ../disc { Disc }
import ../rules/spiral { Spiral }

// A ball lay on the `lawn`, or was the top of a `snowman`. A thing lay in a cell's `pile`, or was
// part of a ball's `outfit`, to which it had come from the cell `met_at`.
pub type Origin =
  | lawn(ball: Size, place: Disc)
  | snowman(ball: Size, lower: Size)
  | pile(cell: Size, position: Size)
  | outfit(ball: Size, side: Vec3, met_at: Size)

pub fn Origin.of_ball(ball: Ball, lower: Size?) -> Origin {
  if lower is some(number) { return :snowman(ball.spiral, number) }
  :lawn(ball.spiral, Disc { center: ball.at, radius: ball.radius })
}

// Whether the ball that was carried, or that the load came off, has melted away.
pub fn Origin.has_melted(self, spirals: [Spiral]) -> Bool {
  match self {
    :pile(_, _) => false
    :lawn(ball, _) | :outfit(ball, _, _) => spirals[ball].layers.is_empty()
    :snowman(ball, lower) => spirals[ball].layers.is_empty() or spirals[lower].layers.is_empty()
  }
}
