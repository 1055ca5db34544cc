// The puddle around a melting ball, and the rings of dye that it leaves.
import gpu
import graphics { Frame, RenderPass, Texture }
import shading { Camera2d, Quad, Vec2, noise, rgb, sin, smoothstep, transparent }
import ../paint { color_of }
import ../thaw { ring_radius }
import ../world { World }
import ./light { Light }
import ./scenery { Detail }

// A picture of the stains alone, which covers the lawn. The ground's shader lays it on the grass.
pub fn paint_stains(edit frame: Frame, world: World, detail: Detail) -> Texture {
  yard = world.yard
  frame.render_to_texture(
    yard.columns * detail,
    yard.rows * detail,
    transparent,
    format: :rgba8,
    (edit pass) => {
      pass.camera = Camera2d { top_left: Vec2.zero(), size: yard.size() }
      pass.draw_quads(
        gpu.Buffer.of(world.thaw.stains),
        :alpha,
        stain => Quad {
          center: stain.at,
          across: stain.along * (2.4 * stain.stretch),
          down: stain.along.perpendicular() * 0.7,
        },
        (pixel, stain) => {
          color_of(stain.paint)
            .with_alpha(stain.strength * smoothstep(0.5, 0.2, (pixel.uv - 0.5).length()))
        },
      )
    },
  )
}

pub fn draw_puddles(edit pass: RenderPass, world: World, light: Light) {
  warmth = world.mood.warmth

  // A snowman has one puddle, at its foot.
  puddles = world.balls.filter_map(ball => {
    if world.ledger.rests_on.has(ball.spiral) { return none }
    Quad.square(ball.at, ring_radius(ball.radius) * warmth)
  })

  pass.draw_quads(
    gpu.Buffer.of(puddles),
    :alpha,
    puddle => puddle,
    (pixel, puddle) => {
      out = (pixel.uv - 0.5).length() * 2 + noise(pixel.position_2d() * 0.3) * 0.1
      ripple = smoothstep(0.6, 1, sin(out * puddle.across.x * 1.8 - light.time * 3))
      water = rgb(0.22, 0.5, 0.72).mix(rgb(0.7, 0.88, 1), ripple * 0.5)
      light.on(water, 1).with_alpha(smoothstep(1, 0.85, out) * 0.5)
    },
  )
}
