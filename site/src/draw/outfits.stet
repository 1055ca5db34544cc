// How a ball wears things.
import shading { Vec2, vec2 }
import ../ball { Ball }
import ../rules/cell { Thing }
import ../rules/spiral { Spiral }
import ./things { Figure }

// What a ball wears, in the order that it was put on. `center` is where the ball is shown.
pub fn figures(ball: Ball, inside: Spiral, center: Vec2) -> List<Figure> {
  List.filled_by(inside.worn, k => {
    layer = inside.wound() + k
    offset = ball.spin.to_yard(ball.spots[layer].side).xy() * ball.radius
    worn(inside.layers[layer].things[0], center, offset)
  })
}

// An arm or a nose is stuck in by its thick end, and a hat has its mouth to the ball.
pub fn worn(thing: Thing, center: Vec2, offset: Vec2) -> Figure {
  (at, outward) = (center + offset, offset.normalize() else vec2(0, -1))
  sideways = vec2(if offset.x < -1 { -0.96 } else { 0.96 }, 0.28)
  match thing.kind {
    :twig => stuck_in(Figure { ..Figure(thing, at, scale: 1.4), frost: 0.4 }, outward, 0.8)
    :carrot => stuck_in(Figure(thing, at), sideways, 0.4)
    :pot => stuck_in(Figure(thing, at), -outward, -0.4)
    else => Figure(thing, at, scale: 0.8)
  }
}

fn stuck_in(figure: Figure, facing: Vec2, end: F32) -> Figure {
  Figure { ..figure, at: figure.at + facing * (figure.radius * end), facing }
}
