// The hedge and the trees, which hang over everything else.
import graphics { RenderPass }
import shading { Rgba, Vec2, smoothstep, transparent }
import ./light { Light }
import ./scenery { Scenery }

pub fn draw(edit pass: RenderPass, scenery: Scenery, frost: F32, light: Light) {
  pass.fill_with_alpha(
    :premultiplied,
    pixel => color_at(pixel.position_2d(), scenery, frost, light),
  )
}

// The snow comes and goes in crumbs, and doesn't just fade.
fn color_at(at: Vec2, scenery: Scenery, frost: F32, light: Light) -> Rgba {
  uv = scenery.uv(at)
  if (uv - 0.5).max_abs_component() > 0.499 { return transparent }
  snowy = smoothstep(0, 0.2, frost * 1.2 - scenery.relief.sample(uv).a)
  plants = scenery.leafy_plants.sample(uv).mix(scenery.snowy_plants.sample(uv), snowy)
  light.on(plants.rgb(), 1).with_alpha(plants.a)
}
