// What each kind of thing looks like. Every shape fits in a circle of radius 1, and points along x.
import shading { Rgb, Vec2, abs, cos, fract, rgb, saturate, sin, smoothstep, vec2 }
import ../rules/cell { Kind }

// `distance` is to the shape's outline, and is negative inside it.
pub data Sample { distance: F32, color: Rgb }

// This shape lying on top of another.
pub fn Sample.over(self, under: Sample) -> Sample {
  is_on_top = @distance < max(under.distance, 0)
  Sample {
    distance: min(@distance, under.distance),
    color: if is_on_top { @color } else { under.color },
  }
}

pub fn disc(at: Vec2, center: Vec2, radius: F32, color: Rgb) -> Sample {
  Sample { distance: (at - center).length() - radius, color }
}

pub fn stroke(at: Vec2, from: Vec2, to: Vec2, radius: F32, color: Rgb) -> Sample {
  along = saturate((at - from).dot(to - from) / max((to - from).length_squared(), 1e-6))
  disc(at, from.mix(to, along), radius, color)
}

pub fn sample(kind: Kind, at: Vec2, color: Rgb) -> Sample {
  match kind {
    :maple_leaf => maple_leaf(at, color)
    :birch_leaf => birch_leaf(at, color)
    :pebble => disc(at * vec2(1, 1.3 + at.x * 0.2), Vec2.zero(), 0.95, color)
    :berry => disc(at, vec2(0.4, 0), 0.16, color * 0.2).over(disc(at, Vec2.zero(), 0.9, color))
    :cone => cone(at, color)
    :twig => twig(at, color)
    :carrot => carrot(at, color)
    :mitten => mitten(at, color)
    :pot => pot(at, color)
  }
}

// Five pointed lobes, each with a vein down its middle.
fn maple_leaf(at: Vec2, color: Rgb) -> Sample {
  from_base = at + vec2(0.2, 0)
  angle = abs(from_base.y.atan2(from_base.x))
  off_vein = abs(fract(angle * 1.1 + 0.5) - 0.5)
  reach = (1.18 - angle * 0.22) * (1 - off_vein * 0.85) * smoothstep(3, 2, angle)
  vein = smoothstep(0.06, 0.01, off_vein * from_base.length())
  blade = Sample { distance: (from_base.length() - reach) * 0.7, color: color * (1 - vein * 0.45) }
  blade.over(stroke(at, vec2(-0.2, 0), vec2(-0.9, 0.1), 0.05, color * 0.4))
}

fn birch_leaf(at: Vec2, color: Rgb) -> Sample {
  veins =
    max(smoothstep(0.08, 0.02, abs(at.y)), smoothstep(0.6, 1, sin((at.x - abs(at.y)) * 17)) * 0.6)
  blade =
    disc(vec2(at.x, abs(at.y) * (1 + at.x * 0.4)), vec2(0.1, -0.4), 0.92, color * (1 - veins * 0.4))
  blade.over(stroke(at, vec2(0, 0), vec2(-0.95, 0), 0.05, color * 0.4))
}

fn cone(at: Vec2, color: Rgb) -> Sample {
  scales = cos(at.x * 11) * cos(at.y * 10)
  disc(
    at * vec2(1, 1.7 + at.x * 0.5),
    Vec2.zero(),
    0.88 + scales * 0.08,
    color * (1 + scales * 0.7),
  )
}

fn twig(at: Vec2, color: Rgb) -> Sample {
  stroke(at, vec2(-0.9, 0.1), vec2(0, -0.05), 0.065, color)
    .over(stroke(at, vec2(0, -0.05), vec2(0.9, 0.12), 0.05, color))
    .over(stroke(at, vec2(0, -0.05), vec2(0.5, -0.45), 0.04, color))
}

fn carrot(at: Vec2, color: Rgb) -> Sample {
  root = stroke(
    at,
    vec2(-0.35, 0),
    vec2(0.92, 0),
    0.17 - at.x * 0.14,
    color * (0.9 + sin(at.x * 28) * 0.1),
  )
  root.over(
    stroke(vec2(at.x, abs(at.y)), vec2(-0.5, 0), vec2(-0.88, 0.16), 0.07, rgb(0.1, 0.4, 0.06))
  )
}

fn mitten(at: Vec2, color: Rgb) -> Sample {
  wool = rgb(0.95, 0.85, 0.68)
  knit =
    color.mix(wool, smoothstep(0.07, 0.04, abs(at.x - 0.3 - abs(fract(at.y * 3.5) - 0.5) * 0.3)))
  stroke(at, vec2(-0.62, -0.26), vec2(-0.62, 0.26), 0.19, wool)
    .over(stroke(at, vec2(-0.3, 0), vec2(0.45, 0), 0.42, knit))
    .over(stroke(at, vec2(-0.25, 0.2), vec2(0.1, 0.62), 0.18, color * 0.8))
}

// A tin on its side, with paint at its mouth.
fn pot(at: Vec2, color: Rgb) -> Sample {
  side = rgb(0.5, 0.55, 0.62).mix(color, smoothstep(0.3, 0.26, abs(at.x + 0.2)))
    * (1.15 - at.y * at.y * 2)
  mouth = (at - vec2(0.55, 0)) * vec2(2, 1)
  disc(mouth, Vec2.zero(), 0.44, color * 0.75)
    .over(disc(mouth, Vec2.zero(), 0.6, rgb(0.25, 0.28, 0.35)))
    .over(Sample { distance: max(abs(at.x + 0.1) - 0.65, abs(at.y) - 0.55), color: side })
}
