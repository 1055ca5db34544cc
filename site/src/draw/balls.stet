// Snowballs, seen from outside. Whatever is in a ball's outermost layers shows on its surface.
import gpu
import graphics { RenderPass }
import shading {
  Quad, Rgba, Vec2, Vec3, noise, random, rgb, saturate, smoothstep, sqrt, vec2, white,
}
import ../ball { Ball, Spin }
import ../disc { Disc }
import ../paint { color_of }
import ../rules/ledger { Ledger }
import ../rules/spiral { Layer }
import ../snowman { shown_at, standing_discs }
import ../world { World }
import ../yard { shade, shadow_direction }
import ./light { Light, dome_exposure, snow_white }
import ./outfits
import ./things { Figure }

// A layer is hidden once it's this many cells below the surface.
const burial_depth: F32 = 2.6

data Globe { at: Vec2, radius: F32, spin: Spin, sunshine: F32 }

// A patch of color on a globe. `normal` points from the globe's center to the patch.
data Smear { normal: Vec3, radius: F32, color: Rgba }

// A ball, where it's shown, and how many cells it is off the ground.
data Shown { number: Size, disc: Disc, height: F32 }

fn Shown.of(ball: Ball, ledger: Ledger) -> Shown {
  disc = shown_at(ball, ledger)
  Shown { number: ball.spiral, disc, height: ball.at.y - disc.center.y }
}

// The higher a ball is, the farther its shadow falls from the place that it's over.
fn Shown.shadow(self) -> Quad {
  shadow_quad(@disc.center + vec2(0, @height) + shadow_direction * (@height * 1.5), @disc.radius)
}

// The balls of one frame, sorted by when they're drawn. Each is in just one of the three lists.
// Those `on_lawn` may be hidden by the trees or the plate. Those that are `upright` are the snowmen
// and whatever overlaps them, with the smallest last so that it's in front.
pub type Tiers {
  shadows: List<Shadow>,
  on_lawn: List<Shown> = [],
  upright: List<Shown> = [],
  carried: List<Shown> = [],
}

pub fn Tiers.of(world: World) -> Tiers {
  all = world.balls.map(ball => Shown.of(ball, world.ledger))
  standing = standing_discs(world.balls, world.ledger)
  var tiers = Tiers { shadows: shadows_of(all, world.ledger) }
  for shown in all {
    if world.ledger.load == :ball(shown.number) {
      tiers.carried.push(shown)
    } else if standing.any(other => other.overlap(shown.disc) > 0) {
      tiers.upright.push(shown)
    } else {
      tiers.on_lawn.push(shown)
    }
  }

  tiers.upright.sort_by(shown => -shown.disc.radius)
  tiers
}

fn shadows_of(all: [Shown], ledger: Ledger) -> List<Shadow> {
  quads = Map.of(all, shown => (shown.number, shown.shadow()))
  quads.map((number, own) => Shadow {
    own,
    beneath: ledger.rests_on.get(number).map(lower => quads[lower]),
  })
}

// Every ball's shadow lies on the lawn.
pub fn Tiers.draw_on_lawn(self, edit pass: RenderPass, world: World, light: Light) {
  draw_shadows(edit pass, @shadows)
  draw_each(edit pass, @on_lawn, world, light)
}

pub fn Tiers.draw_raised(self, edit pass: RenderPass, world: World, light: Light) {
  draw_each(edit pass, @upright, world, light)
  draw_each(edit pass, @carried, world, light)
}

// What they wear comes last, so that no ball hides any of it.
fn draw_each(edit pass: RenderPass, chosen: [Shown], world: World, light: Light) {
  var worn = List<Figure>()
  for shown in chosen {
    ball = world.ball(shown.number) else panic("that ball has melted")
    (inside, disc) = (world.ledger.spirals[ball.spiral], shown.disc)

    // A raised ball shades what's behind it, which sets a head off from its body.
    if shown.height > 0 {
      draw_shadows(edit pass, [
        Shadow { own: Quad.square(disc.center + vec2(0.2, 0.5), disc.radius * 1.35) },
      ])
    }

    (smears, stuck) = surface(ball, inside.layers[..inside.wound()], disc)
    sunshine = 1 - shade(ball.at) * 0.45
    Globe { at: disc.center, radius: disc.radius, spin: ball.spin, sunshine }.draw(
      edit pass,
      smears,
      light,
    )
    things.draw(edit pass, stuck, light)
    worn.append(outfits.figures(ball, inside, disc.center))
  }

  things.draw(edit pass, worn, light)
}

// Where the shadow of the ball beneath already falls, this one makes it no darker.
data Shadow { own: Quad, beneath: Quad? = none }

fn draw_shadows(edit pass: RenderPass, shadows: [Shadow]) {
  pass.draw_quads(
    gpu.Buffer.of(shadows),
    :multiply,
    shadow => shadow.own,
    (pixel, shadow) => {
      beneath = shadow.beneath else return shadow_color(pixel.uv)
      offset = pixel.position_2d() - beneath.center
      within = vec2(
        offset.dot(beneath.across) / beneath.across.length_squared(),
        offset.dot(beneath.down) / beneath.down.length_squared(),
      )
      already = shadow_color(within / 2 + 0.5).rgb()
      shadow_color(pixel.uv).rgb().over(already).min(white).opaque()
    },
  )
}

pub fn shadow_quad(at: Vec2, radius: F32) -> Quad {
  reach = shadow_direction * radius
  Quad { center: at + reach * 0.6, across: reach * 1.85, down: reach.perpendicular() * 1.25 }
}

pub fn shadow_color(uv: Vec2) -> Rgba {
  white.mix(rgb(0.42, 0.52, 0.72), smoothstep(0.5, 0.32, (uv - 0.5).length())).opaque()
}

fn surface(ball: Ball, layers: [Layer], disc: Disc) -> (List<Smear>, List<Figure>) {
  var smears = List<Smear>(), stuck = List<Figure>()
  buried = ball.spots.partition_point(spot => spot.radius < ball.radius - burial_depth)
  for k in buried..layers.size {
    normal = ball.spin.to_yard(ball.spots[k].side)
    if normal.z < 0 { continue }
    showing = smoothstep(burial_depth, burial_depth * 0.6, ball.radius - ball.spots[k].radius)
    if smear_of(layers[k], normal, showing) is some(smear) { smears.push(smear) }
    for thing in layers[k].things {
      figure = Figure(thing, disc.center + normal.xy() * disc.radius, scale: 0.5 + normal.z * 0.35)
      stuck.push(Figure { ..figure, opacity: showing * smoothstep(0, 0.2, normal.z) })
    }
  }

  (smears, stuck)
}

// A layer shows its dye, and now and then a bit of grass that came up with it.
fn smear_of(layer: Layer, normal: Vec3, showing: F32) -> Smear? {
  if layer.dye is some(dye) {
    color = color_of(dye.paint).with_alpha(showing * F32(dye.strength) / 160)
    return Smear { normal, radius: 0.8 + random(layer.from + 1), color }
  }

  if random(layer.from + 1) > 0.06 { return none }
  Smear { normal, radius: 0.42, color: rgb(0.16, 0.36, 0.07).with_alpha(showing * 0.8) }
}

fn Globe.draw(self, edit pass: RenderPass, smears: [Smear], light: Light) {
  pass.draw_quads(
    gpu.Buffer.of([self]),
    :alpha,
    globe => Quad.square(globe.at, globe.radius + 1),
    (pixel, globe) => globe.color_at(pixel.position_2d(), snow_white.opaque(), light),
  )
  pass.draw_quads(
    gpu.Buffer.of(smears),
    :alpha,
    smear => @quad_for(smear),
    (pixel, smear) => {
      opacity = smear.color.a * smoothstep(0.5, 0.15, (pixel.uv - 0.5).length())
      @color_at(pixel.position_2d(), smear.color.rgb().with_alpha(opacity), light)
    },
  )
}

// A smear looks narrower as it turns toward the rim.
fn Globe.quad_for(self, smear: Smear) -> Quad {
  outward = (smear.normal.xy() + 0.001).normalize_or_zero() * smear.radius
  Quad {
    center: @at + smear.normal.xy() * @radius,
    across: outward * (smear.normal.z * 0.8 + 0.2),
    down: outward.perpendicular(),
  }
}

fn Globe.color_at(self, place: Vec2, color: Rgba, light: Light) -> Rgba {
  offset = (place - @at) / @radius
  height = @lumps(offset)
  lean = (@lumps(offset + shadow_direction * (0.3 / @radius)) - height) * 0.9
  exposure = dome_exposure(offset) * (1 + lean) * @sunshine
  hollow = 1 - saturate(offset.length()).powi(6) * 0.2 + (height - 0.5) * 0.1
  outline = (offset.length() - 1) * @radius + (0.5 - height) * min(@radius * 0.15, 0.8)
  (light.on(color.rgb(), exposure) * hollow).with_alpha(color.a * light.coverage(outline))
}

// The height of the surface, from 0 to 1. The lumps turn with the ball.
fn Globe.lumps(self, offset: Vec2) -> F32 {
  up = sqrt(saturate(1 - offset.length_squared() * 0.9))
  at = @spin.to_ball(Vec3.of(offset, up)) * (1.5 + @radius * 0.35)
  (noise(at.xy()) + noise(at.xz() + 20) + noise(vec2(at.y, at.z) + 40)) / 3
}
