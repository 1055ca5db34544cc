// The people in the yard.
import shading { direction, srgb }
import ../hand { Hand }
import ../world { World }
import ./things { Figure }

// All that shows of the player is a pair of red mittens, behind the ball that they're pushing.
pub fn mittens(hand: Hand, world: World) -> List<Figure> {
  ball = world.ball(hand.held) else return []
  reach = ball.radius + 1.6
  [-1, 1].map(side => {
    facing = hand.heading.rotate(direction(F32(side) * (0.15 + 2.2 / reach)))
    Figure {
      kind: :mitten,
      at: ball.at - facing * reach,
      facing,
      radius: 3.2,
      color: srgb(0xe0262e),
    }
  })
}
