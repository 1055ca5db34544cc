// A circle, in whichever unit its user has: cells for a ball, and pixels for the plate.
import shading { Vec2, mix }

pub data Disc { center: Vec2, radius: F32 }

pub fn Disc.has(self, at: Vec2) -> Bool { (at - @center).length() <= @radius }

// How far two discs reach into each other, which is negative if they're apart.
pub fn Disc.overlap(self, other: Disc) -> F32 {
  @radius + other.radius - (other.center - @center).length()
}

// This is 0 anywhere on the disc.
pub fn Disc.distance_to(self, at: Vec2) -> F32 { max((at - @center).length() - @radius, 0) }

pub fn Disc.nearest_to(self, at: Vec2) -> Vec2 {
  at + (@center - at).normalize_or_zero() * @distance_to(at)
}

pub fn Disc.toward(self, other: Disc, share: F32) -> Disc {
  Disc { center: @center.mix(other.center, share), radius: mix(@radius, other.radius, share) }
}
