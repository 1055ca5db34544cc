// The parts of the picture that never move. They're painted once, and kept as textures.
import graphics { RenderPass, Texture }
import shading { Camera2d, Rgba, Vec2, noise, rgba, sin, srgb, transparent, vec2 }
import ../dice { Dice }
import ../yard { Yard, shade, shadow_direction }
import ./plants
import ./sprigs { Sprig }

// The textures reach this many cells past each side of the lawn.
const margin = 60

// The grass is one square of turf, which repeats.
pub const turf = Camera2d { top_left: vec2(0, 0), size: vec2(56, 56) }

// The number of a texture's pixels across one cell.
pub type Detail = Int where 2 <= it <= 8

// `relief` holds what `relief_at` returns.
pub data Scenery {
  area: Camera2d,
  detail: Detail,
  grass: Texture,
  relief: Texture,
  snowy_plants: Texture,
  leafy_plants: Texture,
}

pub fn Scenery.new(yard: Yard, detail: Detail) -> Scenery {
  area = Camera2d { top_left: vec2(-margin, -margin), size: yard.size() + 2 * margin }
  Scenery {
    area,
    detail,
    grass: paint_sprigs(turf, detail, srgb(0x3f8534).opaque(), grass_blades()),
    snowy_plants: paint_sprigs(area, detail, transparent, plants.around(yard, true)),
    leafy_plants: paint_sprigs(area, detail, transparent, plants.around(yard, false)),
    relief: paint(area, detail, transparent, (edit pass) => {
      pass.fill_with_alpha(:replace, pixel => relief_at(pixel.position_2d()))
    }),
  }
}

// Where a place in the yard is on each texture but the grass.
pub fn Scenery.uv(self, at: Vec2) -> Vec2 { (at - @area.top_left) / @area.size }

fn paint(area: Camera2d, detail: Detail, background: Rgba, draw: fn(edit RenderPass)) -> Texture {
  size = area.size * F32(detail)
  graphics.create_texture_by_drawing(
    size.x.to_int_clamped(1, 8192),
    size.y.to_int_clamped(1, 8192),
    background,
    (edit pass) => {
      pass.camera = area
      draw(edit pass)
    },
  )
}

fn paint_sprigs(area: Camera2d, detail: Detail, background: Rgba, strokes: [Sprig]) -> Texture {
  paint(area, detail, background, (edit pass) => sprigs.draw(edit pass, strokes, F32(detail)))
}

// Blades near an edge are painted again past the opposite one, so that the squares join up.
fn grass_blades() -> List<Sprig> {
  var dice = Dice(1), blades = List<Sprig>()
  for _ in 0..3600 {
    (root, lean) = (dice.within(turf.size) - 3, dice.heading() + vec2(0.3, -0.8))
    color = srgb(0x48993c).mix(srgb(0x7fbf4e), dice.between(0, 1))
    for corner in [vec2(0, 0), vec2(1, 0), vec2(0, 1), vec2(1, 1)] {
      from = root + corner * turf.size
      if max(from.x, from.y) > turf.size.x + 3 { continue }
      blades.push(Sprig { from, to: from + lean * 1.3, radius: 0.27, color })
    }
  }

  blades
}

// Red is how much damp snow leans toward the sun here, and green is the same for powder, which the
// wind has rippled. Blue is the shade, and alpha is a noise that makes edges crumble.
fn relief_at(at: Vec2) -> Rgba {
  drifts = sunward_slope(at, 0.03) * 0.26 + sunward_slope(at, 0.09) * 0.1
  clumps = sunward_slope(at, 0.45) * 0.045 + sunward_slope(at, 1.5) * 0.05
  ripples = sin(at.dot(vec2(0.5, 1.3)) + noise(at * 0.11) * 11) * noise(at * 0.07) * 0.17
  rgba(drifts + clumps, drifts + ripples, shade(at), noise(at * 0.45) * 0.6 + noise(at * 1.3) * 0.4)
}

// The noise is turned to hide its grid.
fn sunward_slope(at: Vec2, scale: F32) -> F32 {
  (here, turn) = (at * scale, vec2(0.88, 0.47))
  (noise((here + shadow_direction * 0.25).rotate(turn)) - noise(here.rotate(turn))) * 4
}
