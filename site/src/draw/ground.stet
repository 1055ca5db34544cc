// The lawn: grass, under whatever snow the ledger says is there.
import gpu
import graphics { Fragment, RenderPass, Sampler, Texture }
import shading {
  Quad, Rgb, Rgba, Vec2, floor, fract, mix, noise, rgb, saturate, sin, smoothstep, vec2, white,
}
import ../paint { color_of }
import ../prints { Print }
import ../rules/cell { Cell }
import ../world { World }
import ../yard { shadow_direction }
import ./light { Light, backdrop, snow_white }
import ./scenery { Scenery, turf }

// For a texture whose bytes are amounts, and not sRGB colors.
pub const plain_data = Sampler { repeats: false, srgb: false, mipmaps: false }

// `snow` has a pixel for each cell, with its grams in red and its dampness in green. `dye` has
// its color, premultiplied by its strength.
data Ground {
  size: Vec2,
  snow: Texture,
  dye: Texture,
  stains: Texture,
  scenery: Scenery,
  light: Light,
}

pub fn draw(edit pass: RenderPass, world: World, stains: Texture, scenery: Scenery, light: Light) {
  snow = graphics.create_texture(world.ledger.cells.map(snow_pixel), world.yard.columns, plain_data)
  dye = graphics.create_texture(world.ledger.cells.map(dye_pixel), world.yard.columns, plain_data)
  ground = Ground { size: world.yard.size(), snow, dye, stains, scenery, light }
  pass.fill(pixel => ground.color_at(pixel.position_2d()))
  pass.draw_quads(
    gpu.Buffer.of(world.prints.all),
    :multiply,
    print => Quad {
      center: print.at,
      across: print.heading * print.size.x,
      down: print.heading.perpendicular() * print.size.y,
    },
    (pixel, print) => ground.tint_of(print, pixel),
  )
}

fn snow_pixel(cell: Cell) -> u32 { u32(min(cell.snow, 255)) | (u32(cell.dampness) << 8) }

fn dye_pixel(cell: Cell) -> u32 {
  dye = cell.dye else return 0
  (color_of(dye.paint).opaque() * (F32(dye.strength) / 100)).to_bytes()
}

fn Ground.grams_at(self, at: Vec2) -> F32 { @snow.sample(at / @size).r * 255 }

fn Ground.grams_around(self, at: Vec2) -> F32 {
  (a, b) = (vec2(0.7, 0.3), vec2(-0.3, 0.7))
  (@grams_at(at + a) + @grams_at(at - a) + @grams_at(at + b) + @grams_at(at - b)) / 4
}

fn Ground.color_at(self, at: Vec2) -> Rgb {
  past_edge = (at - @size / 2).abs() - @size / 2
  if max(past_edge.x, past_edge.y) > 5 { return backdrop }

  // Looking a little to one side turns the cells' square corners into crumbs.
  relief = @scenery.relief.sample(@scenery.uv(at))
  crumbled = at + vec2(relief.a - 0.5, noise(at * 0.8) - 0.5) * 1.5
  grams = @grams_around(crumbled)
  branches = @scenery.snowy_plants.sample(@scenery.uv(at - shadow_direction * 8), mip_level: 1.5).a
  sunshine = 1 - max(relief.b, branches * 0.8) * 0.72

  // A bank of snow shades the ground behind it, and its own sunward face is bright.
  bank = @grams_at(crumbled - shadow_direction * 1.6) - grams
  rise = @grams_at(crumbled + shadow_direction * 0.9) - @grams_at(crumbled - shadow_direction * 0.9)
  face = smoothstep(8, 70, rise) * 0.3 - smoothstep(-8, -70, rise) * 0.9

  grass = @grass_color(at, sunshine * smoothstep(60, 5, bank))
  snow = @snow_color(at, @dye.sample(crumbled / @size), relief, sunshine * (1 + face))
  grass.mix(snow, smoothstep(0, 9, grams - relief.a * 26))
}

fn Ground.grass_color(self, at: Vec2, sunshine: F32) -> Rgb {
  mown_stripe = smoothstep(-0.2, 0.2, sin(at.x * 0.19))
  patches = rgb(0.7, 0.85, 1).mix(rgb(1.5, 1.2, 0.9), noise(at * 0.05) * 0.7 + mown_stripe * 0.3)
  (blades, stain) = (@scenery.grass.sample(at / turf.size).rgb(), @stains.sample(at / @size))
  color = blades * patches * (1 - stain.a) + stain.rgb() * (0.62 + blades.g)
  @light.on(color, sunshine * 1.2)
}

fn Ground.snow_color(self, at: Vec2, dye: Rgba, relief: Rgba, sunshine: F32) -> Rgb {
  powder = smoothstep(58, 48, @snow.sample(at / @size).g * 255)
  lean = mix(relief.r, relief.g, powder)
  color = snow_white.mix(
    dye.rgb() / max(dye.a, 0.01),
    saturate(dye.a * (1.9 - dye.a) * (1.2 - relief.a * 0.4)),
  )
  @light.on(color, sunshine * 0.86 + lean * (0.4 + sunshine * 0.5))
    + glitter(at, @light.time) * mix(0.12, 0.7, powder)
}

// A print is darkest under its sunward wall, and shows only where there's snow.
fn Ground.tint_of(self, print: Print, pixel: Fragment) -> Rgba {
  at = pixel.position_2d()
  inside = smoothstep(0.5, 0.36, (pixel.uv - 0.5).length()) * smoothstep(15, 35, @grams_at(at))
  wall = 0.7 - (at - print.at).dot(shadow_direction) / print.size.y * 0.4
  white.mix(rgb(0.5, 0.6, 0.8), inside * wall * print.depth).opaque()
}

// Here and there a crystal catches the light for a moment.
fn glitter(at: Vec2, time: F32) -> F32 {
  chance = noise(at.map(floor) * 7)
  center = vec2(fract(chance * 37), fract(chance * 91)) * 0.4 + 0.3
  flash =
    saturate(sin(chance * 900 + time * (0.3 + chance))).powi(40) * smoothstep(0.6, 0.9, chance)
  flash * smoothstep(0.3, 0.08, (at.map(fract) - center).length())
}
