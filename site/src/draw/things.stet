// Draws things, which look the same on the lawn, on a ball and inside one.
import gpu
import graphics { RenderPass }
import shading { Quad, Rgb, Rgba, Vec2, direction, mix, random, rgb, smoothstep, srgb, vec2 }
import ../litter
import ../paint { color_of, paint_in }
import ../rules/cell { Kind, Thing }
import ../thaw { Slide }
import ../world { World }
import ../yard { shadow_direction }
import ./light { Light, dome_exposure, snow_white }
import ./shapes

// A typical radius in cells, and the two colors that things of a kind range between.
table style(kind: Kind) -> (F32, u32, u32) {
  :maple_leaf => (2.9, 0xd1301c, 0xf58a22)
  :birch_leaf => (2.2, 0xf7cf35, 0xd9931f)
  :pebble     => (1.4, 0x66738a, 0xc2b3a3)
  :berry      => (0.9, 0xf02238, 0xb80f40)
  :cone       => (2.1, 0x70452a, 0x99643a)
  :twig       => (4.0, 0x54382a, 0x85603f)
  :carrot     => (3.8, 0xff7a14, 0xff9022)
  :mitten     => (3.2, 0x14a5a0, 0x7a4fd0)
  :pot        => (4.0, 0xffffff, 0xffffff)
}

// `facing` has a length of 1. `frost` is the width of a white edge, which shows against the dark.
pub data Figure {
  kind: Kind,
  at: Vec2,
  facing: Vec2,
  radius: F32,
  color: Rgb,
  opacity: F32 = 1,
  frost: F32 = 0,
}

// `scale` is the size of a cell in the camera's units.
pub fn Figure.new(thing: Thing, at: Vec2, scale: F32 = 1) -> Figure {
  (radius, first, second) = style(thing.kind)
  seed = Int(thing.look) * 3
  natural = srgb(first).mix(srgb(second), random(seed + 2))
  Figure {
    kind: thing.kind,
    at,
    facing: litter.facing(thing),
    radius: radius * scale * mix(0.8, 1.15, random(seed + 1)),
    color: if thing.kind == :pot { color_of(paint_in(thing)) } else { natural },
  }
}

// It's a little off its cell's center, which hides the grid.
pub fn Figure.lying(thing: Thing, cell_center: Vec2) -> Figure {
  Figure(thing, cell_center + direction(F32(thing.look)) * 0.3)
}

// This is negative inside its outline.
pub fn Figure.distance_to(self, place: Vec2) -> F32 {
  shapes.sample(@kind, ((place - @at) / @radius).rotate(@facing * vec2(1, -1)), @color).distance
    * @radius
}

pub fn on_lawn(world: World) -> List<Figure> {
  slides = Map.of(world.thaw.slides, slide => ((slide.cell, slide.thing), slide))
  var figures = List<Figure>()
  for number, cell in world.ledger.cells {
    for thing in cell.things {
      resting = Figure.lying(thing, world.yard.center_of(number))
      slide = slides.get((number, thing))
      figures.push(if slide is some(moving) { resting.partway(moving) } else { resting })
    }
  }

  figures
}

fn Figure.partway(self, slide: Slide) -> Figure {
  at = @at.mix(slide.from, (1 - slide.progress).powi(3))
  Figure { ..self, at, facing: @facing.rotate(direction((at - @at).length() * 0.3)) }
}

pub fn draw(edit pass: RenderPass, figures: [Figure], light: Light) {
  pass.draw_quads(
    gpu.Buffer.of(figures),
    :premultiplied,
    figure => Quad.square(figure.at, figure.radius * 1.35),
    (pixel, figure) => figure.color_at(pixel.position_2d(), light),
  )
}

fn Figure.color_at(self, place: Vec2, light: Light) -> Rgba {
  (offset, unturn) = ((place - @at) / @radius, @facing * vec2(1, -1))
  shape = shapes.sample(@kind, offset.rotate(unturn), @color)
  sunward = shapes.sample(@kind, (offset - shadow_direction * 0.16).rotate(unturn), @color)
  shadow = rgb(0.01, 0.03, 0.1).opaque() * (smoothstep(0.16, -0.06, sunward.distance) * 0.45)
  lit = light.on(shape.color, 0.3 + dome_exposure(offset * 0.85))
    * (0.7 + dome_exposure(offset) * 0.4)
  edge = if @frost > 0 { light.coverage(shape.distance * @radius - @frost) } else { 0 }
  behind = shadow.mix(light.on(snow_white, 1).opaque(), edge)
  behind.mix(lit.opaque(), light.coverage(shape.distance * @radius)) * @opacity
}
