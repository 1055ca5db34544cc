// Everything is colored by the same light, which makes the parts look like one place.
import shading { Rgb, Vec2, Vec3, rgb, saturate, smoothstep, sqrt, srgb, vec3 }

pub const snow_white = rgb(0.97, 0.98, 1)
pub const backdrop = srgb(0x101c2e)

const toward_sun = vec3(-0.6, -0.45, 0.66)

// `pixel` is the width of one pixel, in the camera's units.
pub data Light { sun: Rgb, sky: Rgb, time: F32, pixel: F32 }

// As `dusk` goes from 0 to 1, the day turns rosy and then blue.
pub fn Light.new(dusk: F32, time: F32, pixel: F32) -> Light {
  sun = rgb(0.56, 0.44, 0.22)
    .mix(rgb(0.62, 0.27, 0.12), smoothstep(0, 0.4, dusk))
    .mix(rgb(0.1, 0.1, 0.14), smoothstep(0.4, 1, dusk))
  Light { sun, sky: rgb(0.4, 0.52, 0.76).mix(rgb(0.14, 0.2, 0.44), dusk), time, pixel }
}

// How a color looks where `exposure` of the sun reaches it. Open, level ground has an exposure
// of 1.
pub fn Light.on(self, color: Rgb, exposure: F32) -> Rgb { color * (@sky + @sun * exposure) }

// How much of a pixel a shape covers, given the distance to its outline, which is negative inside.
pub fn Light.coverage(self, distance: F32) -> F32 { saturate(0.5 - distance / @pixel) }

// The exposure of a dome of radius 1, at this offset from its top.
pub fn dome_exposure(offset: Vec2) -> F32 {
  normal = Vec3.of(offset, sqrt(saturate(1 - offset.length_squared())))
  saturate(normal.dot(toward_sun) * 0.9 + 0.12) * 1.12
}
