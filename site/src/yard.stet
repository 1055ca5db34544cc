// The lie of the land. Places are measured in cells, each 5 cm across, from the lawn's top left
// corner.
import shading { Vec2, abs, fract, noise, smoothstep, sqrt, vec2 }

pub const cell_meters: F32 = 0.05

// The low sun stands beyond the top left corner, so every shadow falls this way.
pub const shadow_direction = vec2(0.8, 0.6)

pub type Side = Int where 1 <= it <= 1000
pub data Yard { columns: Side, rows: Side }

// A lawn of about 100 square meters, whose shape suits a window with this width over height.
pub fn Yard.shaped_for(aspect: F32) -> Yard {
  stretch = sqrt(aspect.clamp(0.4, 2.2))
  Yard {
    columns: (200 * stretch).to_int_clamped(1, 1000),
    rows: (190 / stretch).to_int_clamped(1, 1000),
  }
}

pub fn Yard.size(self) -> Vec2 { vec2(F32(@columns), F32(@rows)) }

pub fn Yard.cell_count(self) -> Size { @columns * @rows }

// The cell at a place, or the nearest one if that's off the lawn.
pub fn Yard.cell_at(self, at: Vec2) -> Size {
  at.y.to_int_clamped(0, @rows - 1) * @columns + at.x.to_int_clamped(0, @columns - 1)
}

pub fn Yard.center_of(self, cell: Size) -> Vec2 {
  vec2(F32(cell % @columns), F32(cell / @columns)) + 0.5
}

// The nearest place that's at least `margin` from the hedge.
pub fn Yard.keep_inside(self, at: Vec2, margin: F32) -> Vec2 {
  at.max(vec2(margin, margin)).min(@size() - margin)
}

// Turns an offset from `center` so that it ends at least `margin` from the hedge, or no nearer than
// `center` is. It keeps its length, unless even the farthest corner is nearer than that.
pub fn Yard.turn_inside(self, center: Vec2, offset: Vec2, margin: F32) -> Vec2 {
  behind = (center - margin).max(Vec2.zero())
  ahead = (@size() - margin - center).max(Vec2.zero())
  room = behind.max(ahead)

  // What doesn't fit along one axis is made up along the other.
  least = vec2(room.y, room.x).map(other => sqrt(max(offset.length_squared() - other * other, 0)))
  reach = offset.abs().max(least).min(room)
  vec2(
    if reach.x > ahead.x or (offset.x < 0 and reach.x <= behind.x) { -reach.x } else { reach.x },
    if reach.y > ahead.y or (offset.y < 0 and reach.y <= behind.y) { -reach.y } else { reach.y },
  )
}

pub fn Yard.cells_within(self, center: Vec2, radius: F32) -> List<Size> {
  (first, last) = (@cell_at(center - radius), @cell_at(center + radius))
  var found = List<Size>()
  for row in first / @columns..=last / @columns {
    for column in first % @columns..=last % @columns {
      cell = row * @columns + column
      if (@center_of(cell) - center).length_squared() <= radius * radius { found.push(cell) }
    }
  }

  found
}

// Places about `spacing` apart, all the way round the lawn and this many cells out from it.
pub fn Yard.border(self, out: F32, spacing: F32) -> List<Vec2> {
  (near, far) = (vec2(-out, -out), @size() + out)
  corners = [near, vec2(far.x, near.y), far, vec2(near.x, far.y)]
  var places = List<Vec2>()
  for side, from in corners {
    to = corners[(side + 1) % 4]
    count = ((to - from).length() / spacing).to_int_clamped()
    for k in 0..count { places.push(from.mix(to, F32(k) / F32(count))) }
  }

  places
}

// The trees stand at three of the corners, and the fir has the top left one.
pub fn Yard.maple(self) -> Vec2 { vec2(F32(@columns) + 3, -4) }
pub fn Yard.birch(self) -> Vec2 { vec2(-6, F32(@rows) + 5) }

// How deep a place is in the long shadows of the fir and the hedge, from 0 to 1. The snow there
// stays powder.
pub fn shade(at: Vec2) -> F32 {
  (along, across) = (at.dot(shadow_direction), abs(at.cross(shadow_direction)))
  ragged = noise(at * 0.3) * 3
  tier = fract(along / 21 + across / 70)
  boughs = 0.72 + smoothstep(0, 0.25, tier) * (1 - tier) * 0.6
  fir = smoothstep(2.5, -2.5, across + ragged - (118 - along) * 0.4 * boughs)
  hedge = smoothstep(7, 3, min(at.x, at.y) - ragged)
  max(fir, hedge)
}
