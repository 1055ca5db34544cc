// In spring, daisies come up all over the lawn, and crocuses along the rings, in each ring's color.
import gpu
import graphics { RenderPass }
import shading { Quad, Rgb, Rgba, Vec2, abs, cos, random, rgb, smoothstep, vec2, white }
import ../dice { Dice }
import ../paint { color_of }
import ../world { World }
import ./light { Light }

const daisy_clumps = 26

data Flower { at: Vec2, radius: F32, petals: F32, color: Rgb }

pub fn draw(edit pass: RenderPass, world: World, light: Light) {
  flowers = if world.mood.bloom > 0 { daisies(world) + crocuses(world) } else { [] }
  pass.draw_quads(
    gpu.Buffer.of(flowers),
    :alpha,
    flower => Quad.rectangle(flower.at, vec2(2, 2) * flower.radius, flower.at.x * 9),
    (pixel, flower) => flower.color_at(pixel.uv * 2 - 1, light),
  )
}

// How far a flower has opened. `lateness` is from 0 to 1, so that they don't all open together.
fn opened(bloom: F32, lateness: F32) -> F32 { smoothstep(0, 0.25, bloom - lateness * 0.75) }

fn daisies(world: World) -> List<Flower> {
  var dice = Dice(3), flowers = List<Flower>()
  for _ in 0..daisy_clumps {
    clump = dice.within(world.yard.size())
    for _ in 0..6 {
      radius = dice.between(0.9, 1.5) * opened(world.mood.bloom, dice.between(0, 1))
      flowers.push(Flower { at: dice.near(clump, 8), radius, petals: 9, color: white })
    }
  }

  flowers
}

fn crocuses(world: World) -> List<Flower> {
  world.thaw.stains.filter_map(stain => {
    // About one stain in ten has a flower.
    luck = random(stain.at.x.bits()) * 10
    if luck > 1 { return none }
    radius = (2.1 - luck * 0.8) * opened(world.mood.bloom, luck)
    Flower { at: stain.at, radius, petals: 5, color: color_of(stain.paint) }
  })
}

fn Flower.color_at(self, offset: Vec2, light: Light) -> Rgba {
  (out, lobe) = (offset.length(), abs(cos(offset.y.atan2(offset.x) * @petals / 2)))
  petal = @color.mix(white, out * out * 0.45) * (0.7 + lobe * 0.3)
  color = petal.mix(rgb(1, 0.62, 0.03), smoothstep(0.3, 0.22, out))
  light.on(color, 1.1).with_alpha(light.coverage((out - 0.5 - lobe * 0.45) * @radius))
}
