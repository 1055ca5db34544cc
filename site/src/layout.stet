// Where things are in the window, in CSS pixels.
import shading { Camera2d, Vec2, mix, vec2 }
import ./disc { Disc }
import ./snowman { Skyline }
import ./yard { Yard }

// The room that style.css gives to the words and the buttons.
const signs_height = 70
const sign_row_height = 40
const wrapped_signs_height = 122
const toolbar_height = 60
const caption_height = 90

// The plate shrinks to this radius at the least, and the lawn leaves it a strip at its side.
const tucked_radius = 20
const side_strip = 2 * tucked_radius + 4

// The plate keeps this many cells away from a ball, so that what the ball wears shows too.
const plate_berth: F32 = 4

// A small ball that's carried along the top hedge is shown up to this many cells beyond it.
const carried_overhang: F32 = 2

// As `openness` goes from 0 to 1, the yard makes room and the plate grows to fill it. `top_row` is
// the lawn's, or that of a ball's middle if one is higher. As `tuck` goes from 0 to 1, the plate in
// the corner shrinks away from the lawn.
pub data Layout {
  window: Vec2,
  yard: Yard,
  openness: F32,
  skyline: Skyline = Skyline {},
  top_row: F32 = 0,
  tuck: F32 = 0,
}

// The same layout, but with none of these balls under the signs or the plate in the corner.
pub fn Layout.clear_of(self, balls: [Disc]) -> Layout {
  top_row = min(balls.map(ball => ball.center.y).min() else 0, 0)
  tuck = Layout { ..self, openness: 0, top_row }.least_tuck(balls)
  Layout { ..self, top_row, tuck }
}

fn Layout.least_tuck(self, balls: [Disc]) -> F32 {
  if not @is_plate_near(balls, 0) { return 0 }
  var too_little: F32 = 0, enough: F32 = 1
  for _ in 0..8 {
    tried = (too_little + enough) / 2
    if @is_plate_near(balls, tried) { too_little = tried } else { enough = tried }
  }

  enough
}

fn Layout.is_plate_near(self, balls: [Disc], tuck: F32) -> Bool {
  plate = @corner_plate(tuck)
  on_lawn = Disc { center: @to_yard(plate.center), radius: plate.radius / @pixels_per_cell() }
  balls.any(ball => ball.overlap(on_lawn) > -plate_berth)
}

fn Layout.is_wide(self) -> Bool { @window.x > @window.y }

// The tally grows longer year by year, so this leaves room for one of millions.
fn Layout.sign_rows(self) -> F32 {
  if @window.x < 800 { 2 } else { 1 }
}

// On a phone, both signs may wrap.
pub fn Layout.signs_bottom(self) -> F32 {
  if @window.x <= 420 { wrapped_signs_height } else { @sign_rows() * sign_row_height }
}

// The part of the yard that the window shows, in cells.
pub fn Layout.yard_camera(self) -> Camera2d {
  (closed, open) = (@clear_of_panels(@framing(0)), @framing(1))
  Camera2d {
    top_left: closed.top_left.mix(open.top_left, @openness),
    size: closed.size.mix(open.size, @openness),
  }
}

// Draws back and shifts until the lawn and the balls are all between the signs and the toolbar.
fn Layout.clear_of_panels(self, camera: Camera2d) -> Camera2d {
  (top, lawn) = (min(@top_row - carried_overhang, @skyline.top * @skyline.weight), @yard.size())

  // In a window that's too small for that, the lawn still gets a quarter of it each way.
  high = min(@signs_bottom(), @window.y / 2)
  room = vec2(@window.x - 2 * side_strip, @window.y - toolbar_height - high).max(@window / 4)
  scale = max(camera.size.y / @window.y, (vec2(lawn.x, lawn.y - top) / room).max_abs_component())
  var top_left = camera.top_left + (camera.size - @window * scale) / 2
  top_left.y = min(max(top_left.y, lawn.y - (high + room.y) * scale), top - high * scale)
  Camera2d { top_left, size: @window * scale }
}

// Fits the yard, its hedge and its snowmen into the room that the plate leaves.
fn Layout.framing(self, openness: F32) -> Camera2d {
  (share, top) = if @is_wide() {
    (vec2(0.53, 1), vec2(0, 0))
  } else {
    (vec2(1, 0.47), vec2(0, signs_height))
  }

  room = @window.mix(@window * share - top, openness)
  center = top * openness + room / 2
  hedge_shown = mix(11, 19, openness)
  cells_per_pixel = ((@yard.size() + 2 * hedge_shown) / room).max_abs_component()

  // The snowmen have to fit between `high` and `low`, with the far hedge still in the room.
  (sky, room_top, room_bottom) = (@skyline, center.y - room.y / 2, center.y + room.y / 2)
  high = min(@signs_bottom(), center.y)
  low = max(min(@window.y - toolbar_height, room_bottom), center.y + room.y / 4)
  needed = max(
    (sky.bottom - sky.top) / (low - high),
    max(
      (@yard.size().y + hedge_shown - sky.top) / (room_bottom - high),
      (sky.bottom + hedge_shown) / (low - room_top),
    ),
  )
  scale = max(needed, cells_per_pixel)
  var fitted = @yard.size() / 2 - center * scale
  fitted.y = min(max(fitted.y, sky.bottom - low * scale), sky.top - high * scale)

  usual = @yard.size() / 2 - center * cells_per_pixel
  Camera2d {
    top_left: usual + (fitted - usual) * sky.weight,
    size: @window * (cells_per_pixel + (scale - cells_per_pixel) * sky.weight),
  }
}

pub fn Layout.pixels_per_cell(self) -> F32 { @window.y / @yard_camera().size.y }

pub fn Layout.to_yard(self, at: Vec2) -> Vec2 {
  camera = @yard_camera()
  camera.top_left + at / @window * camera.size
}

pub fn Layout.to_window(self, at: Vec2) -> Vec2 {
  camera = @yard_camera()
  (at - camera.top_left) / camera.size * @window
}

// The plate that shows a slice.
pub fn Layout.plate(self) -> Disc { @corner_plate(@tuck).toward(@open_plate(), @openness) }

fn Layout.corner_plate(self, tuck: F32) -> Disc {
  radius = min(@window.x, @window.y) * 0.1 + 24
  lift: F32 = if @window.x < 1200 { toolbar_height } else { 0 }
  whole = Disc { center: @window - radius - vec2(14, 14 + lift), radius }
  in_strip = @window - vec2(side_strip / 2, 14 + lift + tucked_radius)
  whole.toward(Disc { center: in_strip, radius: tucked_radius }, tuck)
}

pub fn Layout.open_plate(self) -> Disc {
  top_left = @window * (if @is_wide() { vec2(0.55, 0.06) } else { vec2(0, 0.48) })
  room = @window - vec2(0, toolbar_height + caption_height) - top_left
  (center, radius) = (top_left + room / 2, min(room.x, room.y) * 0.47)

  // In a low window, its top makes way for the signs, which take two rows if it's narrow too.
  covered = max(@sign_rows() * sign_row_height - (center.y - radius), 0)
  Disc { center: center + vec2(0, covered / 2), radius: max(radius - covered / 2, 30) }
}

// How many pixels a cell takes on the plate. A small ball doesn't fill it.
pub fn Layout.slice_scale(self, ball_radius: F32) -> F32 {
  @plate().radius / (max(ball_radius, 5) + 1.4)
}
