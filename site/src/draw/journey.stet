// Ties an open slice to the yard: the path that the ball took, and a thread from a point of its
// spiral to where the ball was as it gathered that snow. All of it is drawn in the window's pixels.
import gpu
import graphics { RenderPass }
import shading { Quad, Rgb, Vec2, smoothstep, sqrt, srgb, white }
import ../ball { Ball }
import ../layout { Layout }
import ../rules/spiral { Layer }
import ../slice { dye_at, layer_at, place_of }
import ./light { Light, backdrop }
import ./shapes
import ./things { Figure }

const path_pieces = 160
const gold = srgb(0xffc93c)

data Line { from: Vec2, to: Vec2, radius: F32, color: Rgb }

pub fn draw_path(edit pass: RenderPass, ball: Ball, layers: [Layer], layout: Layout, light: Light) {
  var lines = List<Line>(), from = layout.to_window(ball.spots[0].ball_at)
  for k in 1..=path_pieces {
    radius = ball.radius * sqrt(F32(k) / path_pieces)
    to = layout.to_window(ball.spots[layer_at(ball, radius)].ball_at)
    dye = dye_at(ball, layers, radius)
    color = white.mix(dye.rgb() / max(dye.a, 0.01), smoothstep(0, 0.6, dye.a))
    lines.push(Line { from, to, radius: 3, color })
    from = to
  }

  draw_lines(edit pass, lines, layout.openness, light)
  things.draw(edit pass, ghosts(layers, layout), light)
}

// Each thing in the ball, shown faintly where it was met.
fn ghosts(layers: [Layer], layout: Layout) -> List<Figure> {
  var figures = List<Figure>()
  scale = layout.pixels_per_cell()
  for layer in layers {
    for thing in layer.things {
      figure = Figure(thing, layout.to_window(layout.yard.center_of(layer.from)), scale: scale)
      figures.push(Figure { ..figure, opacity: layout.openness * 0.6 })
    }
  }

  figures
}

pub fn draw_thread(edit pass: RenderPass, ball: Ball, bead: F32, layout: Layout, light: Light) {
  on_spiral = layout.plate().center + place_of(bead) * layout.slice_scale(ball.radius)
  in_yard = layout.to_window(ball.spots[layer_at(ball, bead)].ball_at)
  lines = [
    Line { from: on_spiral, to: in_yard, radius: 0.8, color: gold },
    Line { from: on_spiral, to: on_spiral, radius: 6, color: gold },
    Line { from: in_yard, to: in_yard, radius: 6, color: gold },
  ]
  draw_lines(edit pass, lines, layout.openness, light)
}

// The lines get a dark edge, so that they show on both snow and grass.
fn draw_lines(edit pass: RenderPass, lines: [Line], opacity: F32, light: Light) {
  edges = lines.map(line => Line { ..line, radius: line.radius + 1.3, color: backdrop })
  pass.draw_quads(
    gpu.Buffer.of(edges + lines),
    :alpha,
    line => line.quad(),
    (pixel, line) => {
      shape = shapes.stroke(pixel.position_2d(), line.from, line.to, line.radius, line.color)
      shape.color.with_alpha(light.coverage(shape.distance) * opacity)
    },
  )
}

fn Line.quad(self) -> Quad {
  if @from == @to { Quad.square(@from, @radius + 1) } else { Quad.stroke(@from, @to, @radius + 1) }
}
