// Shares the window between the yard and the plate, and converts between the yard's cells and the
// window's CSS pixels. Sizes are in pixels unless they're said to be in cells.
import shading { Camera2d, Vec2, mix, vec2 }
import ./camera { Framing, Room, Span }
import ./disc { Disc }
import ./panels { Signs, caption_height, toolbar_height, width_for_plate_beside_toolbar }
import ./snowman { Skyline }
import ./yard { Yard }

// The plate shrinks to this radius at the least, and the lawn leaves it a strip at its side.
const tucked_radius = 20
const side_strip = 2 * tucked_radius + 4

// The plate in the corner stands this far from the window's edge, or from the toolbar.
const plate_margin = 14

// The plate keeps this many cells away from a ball, so that what the ball wears shows too.
const plate_berth: F32 = 4

// With a slice open in an upright window, the yard's room begins this far down.
const upright_yard_top = 70

// As `openness` goes from 0 to 1, the yard makes room and the plate grows to fill it. As `tuck`
// goes from 0 to 1, the plate in the corner shrinks away from the lawn. `Framing` says what
// `skyline` and `highest_middle` are for.
pub data Layout {
  window: Vec2,
  yard: Yard,
  openness: F32,
  skyline: Skyline = Skyline {},
  highest_middle: F32 = 0,
  tuck: F32 = 0,
}

// The same layout, but with none of these balls, which are in cells, under the signs or the plate
// in the corner.
pub fn Layout.clear_of(self, balls: [Disc]) -> Layout {
  highest_middle = min(balls.map(ball => ball.center.y).min() else 0, 0)
  tuck = Layout { ..self, openness: 0, highest_middle }.least_tuck(balls)
  Layout { ..self, highest_middle, tuck }
}

fn Layout.is_wide(self) -> Bool { @window.x > @window.y }

pub fn Layout.signs_bottom(self) -> F32 { Signs.at_width(@window.x).bottom }

// ## The yard

// The part of the yard that the window shows, in cells.
pub fn Layout.yard_camera(self) -> Camera2d {
  framing = Framing {
    window: @window,
    lawn: @yard.size(),
    clear: Span(@signs_bottom(), @window.y - toolbar_height),
    clear_width: @window.x - 2 * side_strip,
    skyline: @skyline,
    highest_middle: @highest_middle,
  }

  closed = framing.closed_camera(@room(0))
  if @openness == 0 { return closed }
  open = framing.open_camera(@room(1))
  Camera2d {
    top_left: closed.top_left.mix(open.top_left, @openness),
    size: closed.size.mix(open.size, @openness),
  }
}

// The yard has the whole window, until the open plate takes the right of a wide one or the bottom
// of an upright one.
inline fn Layout.room(self, openness: F32) -> Room {
  (top_left, share) = if @is_wide() {
    (Vec2.zero(), vec2(0.53, 1))
  } else {
    (vec2(0, upright_yard_top), vec2(1, 0.47))
  }

  size = @window.mix(@window * share - top_left, openness)
  Room { center: top_left * openness + size / 2, size, hedge: mix(11, 19, openness) }
}

pub fn Layout.pixels_per_cell(self) -> F32 { @window.y / @yard_camera().size.y }

pub fn Layout.to_yard(self, at: Vec2) -> Vec2 {
  camera = @yard_camera()
  camera.top_left + at / @window * camera.size
}

pub fn Layout.to_window(self, at: Vec2) -> Vec2 {
  camera = @yard_camera()
  (at - camera.top_left) / camera.size * @window
}

// ## The plate

// The plate that shows a slice.
pub fn Layout.plate(self) -> Disc { @corner_plate(@tuck).toward(@open_plate(), @openness) }

fn Layout.corner_plate(self, tuck: F32) -> Disc {
  radius = min(@window.x, @window.y) * 0.1 + 24
  is_above_toolbar = @window.x < width_for_plate_beside_toolbar
  below: F32 = if is_above_toolbar { plate_margin + toolbar_height } else { plate_margin }
  whole = Disc { center: @window - radius - vec2(plate_margin, below), radius }
  in_strip = @window - vec2(side_strip / 2, below + tucked_radius)
  whole.toward(Disc { center: in_strip, radius: tucked_radius }, tuck)
}

fn Layout.least_tuck(self, balls: [Disc]) -> F32 {
  if not @is_plate_near(balls, 0) { return 0 }
  var too_little: F32 = 0, enough: F32 = 1
  for _ in 0..8 {
    tried = (too_little + enough) / 2
    if @is_plate_near(balls, tried) { too_little = tried } else { enough = tried }
  }

  enough
}

fn Layout.is_plate_near(self, balls: [Disc], tuck: F32) -> Bool {
  plate = @corner_plate(tuck)
  on_lawn = Disc { center: @to_yard(plate.center), radius: plate.radius / @pixels_per_cell() }
  balls.any(ball => ball.overlap(on_lawn) > -plate_berth)
}

pub fn Layout.open_plate(self) -> Disc {
  top_left = @window * (if @is_wide() { vec2(0.55, 0.06) } else { vec2(0, 0.48) })
  room = @window - vec2(0, toolbar_height + caption_height) - top_left
  (center, radius) = (top_left + room / 2, min(room.x, room.y) * 0.47)

  // In a low window, its top makes way for up to two rows of signs.
  covered = max(min(@signs_bottom(), Signs.two_rows.bottom) - (center.y - radius), 0)
  Disc { center: center + vec2(0, covered / 2), radius: max(radius - covered / 2, 30) }
}

// How many pixels a cell takes on the plate. A small ball doesn't fill it.
pub fn Layout.slice_scale(self, ball_radius: F32) -> F32 {
  @plate().radius / (max(ball_radius, 5) + 1.4)
}
