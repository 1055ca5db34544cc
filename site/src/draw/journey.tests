import shading { vec2 }
import ../lawns { lawn, rolled_over }
import ../rules/cell { Kind }

test "an open slice shows the ghost of each thing on the cell where it lay" {
  (_, layers) = rolled_over(Kind.all)
  opened = Layout { window: each(vec2(1200, 750), vec2(360, 740)), yard: lawn, openness: 1 }
  figures = ghosts(layers, opened)
  expect figures.map(figure => figure.kind) == Kind.all
  for k, figure in figures {
    expect (opened.to_yard(figure.at) - vec2(20.5 + F32(k) * 20, 75.5)).length() < 0.01
    expect 0.3 < figure.opacity < 1
  }
}
