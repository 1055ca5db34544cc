// Shows what letting go would do.
import gpu
import graphics { RenderPass }
import shading { Quad, Rgb, Vec2, abs, srgb, white }
import ../building { Landing }
import ../world { World }
import ./light { Light, backdrop }
import ./outfits
import ./things { Figure }

// Draws a ring where the load will land, and any thing that's carried.
pub fn draw(edit pass: RenderPass, world: World, hand: Vec2, light: Light) {
  landing = Landing.of(world, hand) else return
  color = ring_color(landing)
  pass.draw_quads(
    gpu.Buffer.of([landing.place]),
    :alpha,
    ring => Quad.square(ring.center, ring.radius + 1 + light.pixel * 2),
    (pixel, ring) => {
      off = abs((pixel.position_2d() - ring.center).length() - ring.radius)
      backdrop.mix(color, light.coverage(off - 0.3))
        .with_alpha(light.coverage(off - 0.3 - light.pixel))
    },
  )
  if world.ledger.load is :thing(thing, _) {
    figure = if landing.onto is some(number) {
      center = world.disc(number).center
      outfits.worn(thing, center, landing.place.center - center)
    } else {
      Figure(thing, hand, scale: 1.1)
    }

    things.draw(edit pass, [figure], light)
  }
}

fn ring_color(landing: Landing) -> Rgb {
  if landing.refusal is not none { return srgb(0xff4040) }
  if landing.onto is none { white } else { srgb(0x3ddc6a) }
}
