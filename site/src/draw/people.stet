// The people in the yard.
import gpu
import graphics { RenderPass }
import shading { Quad, Rgb, Vec2, abs, direction, rgb, sign, sin, smoothstep, srgb, vec2 }
import ../child { Child }
import ../hand { Hand }
import ../snowman { shown_at }
import ../world { World }
import ../yard { shadow_direction }
import ./balls { shadow_color, shadow_quad }
import ./light { Light, dome_exposure }
import ./shapes { Sample, disc, stroke }
import ./things { Figure }

// All that shows of the player is a pair of red mittens, behind the ball that they're pushing or on
// each side of one that they carry. A hand that's only reaching, with Shift down, or is building
// without a ball, is one mitten.
pub fn mittens(hand: Hand, world: World, is_shift_down: Bool) -> List<Figure> {
  if world.ledger.load is :ball(number) and world.ball(number) is some(carried) {
    held = shown_at(carried, world.ledger)
    return [-1, 1].map(side => {
      mitten(
        held.center + vec2(F32(side) * (held.radius + 0.5), held.radius * 0.4),
        vec2(F32(side) * -0.28, -0.96),
      )
    })
  }

  // With Build, the hand is the mitten's tip, so that it doesn't hide what it's about to take.
  if hand.tool == :build and (is_shift_down or hand.is_pressed) {
    return [mitten(hand.at + vec2(0, 3), vec2(0, -1))]
  }

  ball = world.ball(hand.held) else {
    return if is_shift_down { [mitten(hand.at, hand.heading)] } else { [] }
  }

  reach = ball.radius + 1.6
  [-1, 1].map(side => {
    facing = hand.heading.rotate(direction(F32(side) * (0.15 + 2.2 / reach)))
    mitten(world.disc(ball.spiral).center - facing * reach, facing)
  })
}

fn mitten(at: Vec2, facing: Vec2) -> Figure {
  Figure { kind: :mitten, at, facing, radius: 3.2, color: srgb(0xe0262e) }
}

const child_scale: F32 = 1.2
const coats: [Rgb; 2] = [srgb(0x1f63c9), srgb(0xf2a516)]
const hats: [Rgb; 2] = [srgb(0xff6a3d), srgb(0x0d9488)]

data Person { at: Vec2, heading: Vec2, swing: F32, is_pushing: Bool, coat: Rgb, hat: Rgb }

pub fn draw_children(edit pass: RenderPass, children: [Child], light: Light) {
  people = gpu.Buffer.of(List.filled_by(children.size, k => Person {
    at: children[k].at,
    heading: children[k].heading,
    swing: sin(children[k].stride * 0.7),
    is_pushing: children[k].errand is :rolling(_, _),
    coat: coats[k % 2],
    hat: hats[k % 2],
  }))

  pass.draw_quads(
    people,
    :multiply,
    person => shadow_quad(person.at + shadow_direction * 2, 4),
    (pixel, _) => shadow_color(pixel.uv),
  )
  pass.draw_quads(
    people,
    :alpha,
    person => Quad.square(person.at, 9 * child_scale),
    (pixel, person) => {
      shape = person.sample((pixel.position_2d() - person.at) / child_scale, light.time)
      light.on(shape.color, 1).with_alpha(light.coverage(shape.distance))
    },
  )
}

// A child is drawn facing along x.
fn Person.sample(self, offset: Vec2, time: F32) -> Sample {
  at = offset.rotate(@heading * vec2(1, -1))
  shoulder = vec2(@swing * 0.35, 1.9)
  coat = stroke(
    at + vec2(0.9, 0),
    -shoulder,
    shoulder,
    2.3,
    @coat * (0.5 + dome_exposure(offset / 4.6) * 0.6),
  )
  @hat_at(at, offset).over(@scarf_at(at, time)).over(coat).over(@limbs_at(at))
}

fn Person.hat_at(self, at: Vec2, offset: Vec2) -> Sample {
  wool = rgb(1, 0.93, 0.8)
  ribs = 0.9 + sin(at.y.atan2(at.x) * 14) * 0.1
  knit = @hat.mix(wool, smoothstep(0.24, 0.16, abs(at.length() - 1.7))) * ribs
  bobble = disc(at, vec2(-0.1, @swing * 0.2), 0.9, wool * (0.6 + dome_exposure(offset) * 0.4))
  bobble.over(disc(at, Vec2.zero(), 2.5, knit * (0.5 + dome_exposure(offset / 2.6) * 0.55)))
}

fn Person.scarf_at(self, at: Vec2, time: F32) -> Sample {
  flutter = vec2(0, sin(at.x * 1.1 + time * 5) * (at.x + 2) * 0.12)
  stripes = @hat.mix(rgb(1, 0.93, 0.8), smoothstep(0.4, 0.7, sin(at.x * 4)))
  stroke(at + flutter, vec2(-2, 0.6), vec2(-6.6, 1.8), 0.7, stripes)
}

// Each arm swings against the leg on its side, unless both are reaching for a ball.
fn Person.limbs_at(self, at: Vec2) -> Sample {
  (mirrored, swing) = (vec2(at.x, abs(at.y)), @swing * sign(at.y))
  hand = if @is_pushing { vec2(5.2, 1.9) } else { vec2(swing * 2.4, 4.7) }
  boot = vec2(-swing * 2.2 - (if @is_pushing { 3 } else { 0.4 }), 1.5)
  disc(mirrored, hand, 1.15, @hat)
    .over(stroke(mirrored, vec2(-0.6, 3.2), hand, 1, @coat * 0.7))
    .over(stroke(mirrored, vec2(-1, 1.5), boot, 1.05, rgb(0.04, 0.04, 0.08)))
}
