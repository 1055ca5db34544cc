// Where things are in the window, in CSS pixels.
import shading { Camera2d, Vec2 }
import ./yard { Yard }

// This many cells of hedge show on each side of the lawn.
const hedge_shown = 11

pub data Layout { window: Vec2, yard: Yard }

// The part of the yard that the window shows, in cells.
pub fn Layout.yard_camera(self) -> Camera2d {
  size = @window * ((@yard.size() + 2 * hedge_shown) / @window).max_abs_component()
  Camera2d { top_left: (@yard.size() - size) / 2, size }
}

pub fn Layout.to_yard(self, at: Vec2) -> Vec2 {
  camera = @yard_camera()
  camera.top_left + at / @window * camera.size
}
