// The face of a ball that's been cut in half. It's one band of snow, which winds outward. A point
// of the band goes by the radius that the ball had when it gathered that snow.
import math { tau }
import shading { Rgba, Vec2, direction, fract, round, transparent }
import ./ball { Ball }
import ./paint { color_of }
import ./rules/spiral { Layer }

// The band is this many cells thick, which is about what a ball gains each time it turns over.
pub const band_width: F32 = 1.45

// Where a point of the band is, in cells from the center of the face.
pub fn place_of(radius: F32) -> Vec2 { direction(radius / band_width * tau) * radius }

// Where the band is, or would be, this many cells after one of its points.
pub fn place_past(radius: F32, cells: F32) -> Vec2 {
  place_of(radius + cells * band_width / (tau * radius))
}

// The point of the band that runs nearest to a place on the face.
pub fn radius_at(place: Vec2) -> F32 {
  part_turn = fract(place.y.atan2(place.x) / tau)
  (round(place.length() / band_width - part_turn) + part_turn) * band_width
}

// The number of the layer that brought a ball to this radius.
pub fn layer_at(ball: Ball, radius: F32) -> Size {
  require ball.spots.size > 0

  // Worn things add nothing to the radius, so past the end this is the last layer of snow.
  reached = min(radius, ball.radius)
  min(ball.spots.partition_point(spot => spot.radius < reached), ball.spots.size - 1)
}

// The mean color across the track at this point, premultiplied by its strength.
pub fn dye_at(ball: Ball, layers: [Layer], radius: F32) -> Rgba {
  (middle, half_track) = (layer_at(ball, radius), (radius + 1).to_int_clamped(1, 99))
  across = layers[max(middle - half_track, 0)..min(middle + half_track, layers.size)]
  var sum = transparent
  for layer in across {
    if layer.dye is some(dye) {
      sum += color_of(dye.paint).opaque() * (F32(dye.strength) / 100)
    }
  }

  sum / F32(across.count(layer => layer.snow > 0))
}
