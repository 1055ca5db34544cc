// Where things are in the window, in CSS pixels.
import shading { Camera2d, Vec2, vec2 }
import ./yard { Yard }

// This many cells of hedge show on each side of the lawn.
const hedge_shown = 11

// The buttons take up this much of the bottom of the window.
const toolbar_height = 60

pub data Disc { center: Vec2, radius: F32 }

pub data Layout { window: Vec2, yard: Yard }

// The part of the yard that the window shows, in cells.
pub fn Layout.yard_camera(self) -> Camera2d {
  size = @window * ((@yard.size() + 2 * hedge_shown) / @window).max_abs_component()
  Camera2d { top_left: (@yard.size() - size) / 2, size }
}

pub fn Layout.to_yard(self, at: Vec2) -> Vec2 {
  camera = @yard_camera()
  camera.top_left + at / @window * camera.size
}

// The plate that shows a slice.
pub fn Layout.plate(self) -> Disc {
  radius = min(@window.x, @window.y) * 0.1 + 24
  lift: F32 = if @window.x < 1100 { toolbar_height } else { 0 }
  Disc { center: @window - radius - vec2(14, 14 + lift), radius }
}

// How many pixels a cell takes on the plate. A small ball doesn't fill it.
pub fn Layout.slice_scale(self, ball_radius: F32) -> F32 {
  @plate().radius / (max(ball_radius, 5) + 1.4)
}
