// The light at each time of day. Everything above the ground is colored by it.
import math { tau }
import shading { Rgb, Vec2, direction, rgb, smoothstep, srgb, vec2 }
import ./camera

const day_seconds: F32 = 300

// `light` falls on things that face the sun, and `shade` on the rest. `night` runs from 0.0 to 1.0.
pub data Daylight {
  zenith: Rgb,
  horizon: Rgb,
  light: Rgb,
  shade: Rgb,
  night: F32,
  sun: Vec2,
  moon: Vec2,
}

// The day begins in mid-morning, and the sun's circle is raised so that nights are short.
pub fn Daylight.at(seconds: F32) -> Daylight {
  orbit = direction(seconds / day_seconds * tau + 0.5)
  height = orbit.y + 0.45
  (day, night) = (smoothstep(0.1, 0.9, height), smoothstep(0.05, -0.35, height))
  Daylight {
    zenith: srgb(0x4b4f93).mix(srgb(0x2262b4), day).mix(srgb(0x070b22), night),
    horizon: srgb(0xffa869).mix(srgb(0x8fc4e4), day).mix(srgb(0x21365e), night),
    light: rgb(1.1, 0.62, 0.4).mix(rgb(1.04, 1, 0.93), day).mix(rgb(0.2, 0.27, 0.46), night),
    shade: rgb(0.34, 0.27, 0.46).mix(rgb(0.5, 0.6, 0.8), day).mix(rgb(0.06, 0.09, 0.2), night),
    night,
    sun: vec2(camera.middle - orbit.x * 48, -9 - height * 11),
    moon: vec2(camera.middle + orbit.x * 36, -8 + orbit.y * 13),
  }
}
