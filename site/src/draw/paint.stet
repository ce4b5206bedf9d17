// Small tools that all the shaders share.
import shading { Camera2d, Rgb, Vec2, floor, noise, random, saturate, smoothstep, vec2 }
import ./daylight { Daylight }

// What every shader knows about the frame. Places are in meters, with y running down from the
// surface. `pixel` is a pixel's size in meters.
pub data Stage { camera: Camera2d, pixel: F32, time: F32, day: Daylight }

// How much of a pixel a shape covers, given the distance to its outline, which is negative inside.
pub fn Stage.cover(self, distance: F32) -> F32 { saturate(0.5 - distance / @pixel) }

// Noise at three scales, from 0.0 to 1.0. Each is turned a little, to hide the noise's grid.
pub fn billows(at: Vec2) -> F32 {
  noise(at) * 0.57
    + noise(at.rotate(vec2(1.7, 1.2))) * 0.29
    + noise(at.rotate(vec2(1.9, 4.1))) * 0.14
}

// A random number that's the same all through one unit of `x`.
pub fn hash(x: F32) -> F32 { random(floor(x).to_int_clamped(-1_000_000, 1_000_000)) }

// `edge` is the distance to the tile's border, and `shade` is a random number of the tile's own.
pub data Tile { edge: F32, shade: F32 }

// Breaks the plane into uneven tiles that are about 1.0 across, like dried mud.
pub fn tile_at(at: Vec2) -> Tile {
  var nearest: F32 = 9, second: F32 = 9, shade: F32 = 0
  for k in 0..9 {
    corner = at.map(floor) + vec2(F32(k % 3) - 1, F32(k / 3) - 1)
    jitter = vec2(hash(corner.x + corner.y * 731), hash(corner.y + corner.x * 517))
    distance = (corner + jitter - at).length()
    second = min(second, max(distance, nearest))
    if distance < nearest { (nearest, shade) = (distance, jitter.x) }
  }

  Tile { edge: second - nearest, shade }
}

// Runs through five evenly spaced colors as `t` goes from 0.0 to 1.0.
pub fn ramp(colors: [Rgb; 5], t: F32) -> Rgb {
  var color = colors[0]
  for k in 1..5 { color = color.mix(colors[k], saturate(t * 4 - F32(k - 1))) }
  color
}

// 1.0 where `x` is zero, fading to 0.0 at `width` on either side.
pub fn band(x: F32, width: F32) -> F32 { smoothstep(width, 0, x.abs()) }
