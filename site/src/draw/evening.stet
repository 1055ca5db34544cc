// The snow falls at dusk, when the string of lamps on the hedge is lit.
import gpu
import graphics { RenderPass }
import shading { Quad, Rgb, Vec2, direction, exp, fract, random, rgb, sin, smoothstep, vec2 }
import ../yard { Yard }

const flake_count = 900
const lamp_colors: [Rgb; 3] = [rgb(1, 0.55, 0.12), rgb(1, 0.2, 0.12), rgb(1, 0.72, 0.3)]

data Glow { at: Vec2, radius: F32, color: Rgb, strength: F32 }

pub fn draw(edit pass: RenderPass, yard: Yard, dusk: F32, time: F32) {
  pass.draw_quads(
    gpu.Buffer.of(lamps(yard, dusk, time)),
    :add,
    lamp => Quad.square(lamp.at, lamp.radius),
    (pixel, lamp) => {
      out = (pixel.uv - 0.5).length() * 2
      (lamp.color * (exp(out * -24) * 9 + smoothstep(1, 0, out).powi(2) * 0.16)).with_alpha(
        lamp.strength
      )
    },
  )
  pass.draw_quads(
    gpu.Buffer.of(flakes(yard, dusk, time)),
    :alpha,
    flake => Quad.square(flake.at, flake.radius),
    (pixel, flake) => {
      flake.color.with_alpha(flake.strength * smoothstep(0.5, 0.2, (pixel.uv - 0.5).length()))
    },
  )
}

fn lamps(yard: Yard, dusk: F32, time: F32) -> List<Glow> {
  if dusk < 0.3 { return [] }
  places = yard.border(1.5, 13)
  List.filled_by(places.size, k => Glow {
    at: places[k] + direction(F32(k) * 2.4) * 1.3,
    radius: 20,
    color: lamp_colors[k % 3],
    strength: smoothstep(0.3, 0.8, dusk) * (0.85 + sin(time * 2 + F32(k) * 1.7) * 0.15),
  })
}

// Seen from above, a flake shrinks as it falls, and closes in toward the middle of the picture. The
// time alone says where each one is.
fn flakes(yard: Yard, dusk: F32, time: F32) -> List<Glow> {
  if dusk < 0.1 { return [] }
  List.filled_by(flake_count, k => {
    height = 1 - fract(time * (0.2 + random(k * 4) * 0.15) + random(k * 4 + 1))
    landing = (vec2(random(k * 4 + 2), random(k * 4 + 3)) - 0.5) * (yard.size() + 20)
    drift = (vec2(-30, -8) + direction(time * 1.3 + F32(k)) * 4) * height
    Glow {
      at: yard.size() / 2 + landing * (1 + height * height * 0.5) + drift,
      radius: 0.35 + height * height * 1.2,
      color: rgb(0.9, 0.94, 1),
      strength: smoothstep(0.1, 0.6, dusk) * smoothstep(1, 0.6, height)
        * smoothstep(0, 0.08, height),
    }
  })
}
