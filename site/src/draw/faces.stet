// A ball's cut face: its band of snow, with every thing wound in where it was met.
import gpu
import graphics { RenderPass, Texture }
import shading { Quad, Rgba, Vec2, abs, mix, noise, random, rgb, smoothstep, sqrt, vec2 }
import ../ball { Ball }
import ../disc { Disc }
import ../rules/spiral { Layer }
import ../slice { band_width, dye_at, place_of, place_past, radius_at }
import ../yard { shadow_direction }
import ./ground { plain_data }
import ./light { Light, backdrop, snow_white }
import ./things { Figure }

const band_samples = 1024

// In cells along the band.
const worn_spacing: F32 = 1.1

// `scale` is the size of a cell in the camera's units, and `radius` is the ball's, in cells.
data Face { center: Vec2, scale: F32, radius: F32 }

// The dark plate that a slice is served on.
pub fn draw_plate(edit pass: RenderPass, plate: Disc, light: Light) {
  pass.draw_quads(
    gpu.Buffer.of([plate]),
    :alpha,
    disc => Quad.square(disc.center, disc.radius + 12),
    (pixel, disc) => {
      outside = (pixel.position_2d() - disc.center).length() - disc.radius
      inside = light.coverage(outside)
      color = (backdrop * (1 + inside)).mix(rgb(0.5, 0.62, 0.8), light.coverage(abs(outside) - 0.8))
      color.with_alpha(max(inside, smoothstep(12, -6, outside) * 0.6))
    },
  )
}

pub fn draw(
  edit pass: RenderPass,
  ball: Ball,
  layers: [Layer],
  center: Vec2,
  scale: F32,
  light: Light,
) {
  dyes = dyes_along(ball, layers)
  pass.draw_quads(
    gpu.Buffer.of([Face { center, scale, radius: ball.radius }]),
    :alpha,
    face => Quad.square(face.center, (face.radius + band_width) * face.scale),
    (pixel, face) => face.color_at(pixel.position_2d(), dyes, light),
  )
  things.draw(edit pass, wound_in(ball, layers, center, scale), light)
}

// The band's length grows as the square of the radius, so these are evenly spaced along it.
fn dyes_along(ball: Ball, layers: [Layer]) -> Texture {
  pixels = List.filled_by(
    band_samples,
    k => dye_at(ball, layers, ball.radius * sqrt(F32(k) / band_samples)).to_bytes(),
  )
  graphics.create_texture(pixels, band_samples, plain_data)
}

fn wound_in(ball: Ball, layers: [Layer], center: Vec2, scale: F32) -> List<Figure> {
  var figures = List<Figure>(), last_snow = 0
  for k, layer in layers {
    if layer.snow > 0 { last_snow = k }
    for thing in layer.things {
      // Things that were put on lie in a row, from the end of the snow that they were put on.
      place = place_past(ball.spots[k].radius, F32(max(k - last_snow - 1, 0)) * worn_spacing)
      across = place.normalize_or_zero() * ((random(thing.look) - 0.5) * band_width * 0.6)
      figure = Figure(thing, center + (place + across) * scale, scale: scale * 0.23)
      figures.push(Figure { ..figure, frost: if layer.snow == 0 { scale * 0.06 } else { 0 } })
    }
  }

  figures
}

fn Face.color_at(self, position: Vec2, dyes: Texture, light: Light) -> Rgba {
  exact = (position - @center) / @scale
  (lumps, grain) = (noise(exact * 1.3), noise(exact * 5 + 9) * 0.5 + noise(exact * 12) * 0.5)
  place = exact + exact.normalize_or_zero() * ((lumps + grain - 1) * 0.13)
  along = radius_at(place)

  off_center = (place - place_of(along.clamp(0, @radius))) / (band_width / 2)

  dye = dyes.sample(vec2((along / @radius).powi(2), 0.5))
  soaked = smoothstep(0, 0.6, dye.a * mix(0.5, 1.4, grain))
  snow = snow_white.mix(dye.rgb() / max(dye.a, 0.01), soaked)

  // Each turn is lined with the grass that came up under it, which is never less than a pixel wide.
  seam = rgb(0.03, 0.1, 0.07).mix(rgb(0.2, 0.45, 0.1), grain)
  color = snow.mix(
    seam,
    smoothstep(0.88 - light.pixel / @scale * 1.8, 0.96, off_center.length() + (grain - 0.5) * 0.16),
  )
  exposure = 0.95
    + grain * 0.25
    - off_center.dot(shadow_direction) * 0.22
    - off_center.length_squared() * 0.4
  light.on(color, max(exposure, 0))
    .with_alpha(light.coverage(@distance_outside(place, along) * @scale))
}

// The outline is the band's round end, and the outer edge of its last turn.
fn Face.distance_outside(self, place: Vec2, along: F32) -> F32 {
  if along <= @radius { return -band_width }
  last_turn = along - ((along - @radius) / band_width).ceil() * band_width
  min((place - place_of(@radius)).length(), place.length() - last_turn) - band_width / 2
}
