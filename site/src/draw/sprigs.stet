// Every plant in the yard is painted with one kind of brush stroke.
import gpu
import graphics { Fragment, RenderPass }
import shading { Quad, Rgb, Rgba, Vec2, direction, mix, rgb, saturate, white }
import ./light { dome_exposure }

// A rounded stroke. `taper` is the share of its radius that's left at the tip.
pub data Sprig {
  from: Vec2,
  to: Vec2,
  radius: F32,
  color: Rgb,
  taper: F32 = 0.2,
  roundness: F32 = 1,
}

// A blob that's nearly round. Its radius doubles as a random angle.
pub fn Sprig.dab(at: Vec2, radius: F32, color: Rgb) -> Sprig {
  Sprig { from: at, to: at + direction(radius * 999) * (radius * 0.6), radius, color, taper: 0.75 }
}

pub fn draw(edit pass: RenderPass, sprigs: [Sprig], pixels_per_cell: F32) {
  pass.draw_quads(
    gpu.Buffer.of(sprigs),
    :alpha,
    sprig => Quad.stroke(sprig.from, sprig.to, sprig.radius + 1 / pixels_per_cell),
    (pixel, sprig) => sprig.color_at(pixel, pixels_per_cell),
  )
}

fn Sprig.color_at(self, pixel: Fragment, pixels_per_cell: F32) -> Rgba {
  (at, span) = (pixel.position_2d() - @from, @to - @from)
  along = saturate(at.dot(span) / span.length_squared())
  (offset, radius) = (at - span * along, @radius * mix(1, @taper, along))
  rounding = white.mix(rgb(0.55, 0.64, 0.8), (1 - dome_exposure(offset / radius)) * @roundness)
  (@color * rounding).with_alpha(saturate(0.5 + (radius - offset.length()) * pixels_per_cell))
}
