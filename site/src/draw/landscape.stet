// Everything that's behind the vents: the sky, the mountains, the forest and the basin's floor.
import shading { Rgb, Vec2, exp, floor, fract, noise, rgb, saturate, sin, smoothstep, srgb, vec2 }
import ./camera
import ./paint { Stage, billows, hash }

// The basin's floor is seen from a little above, so its far edge is this high in the picture.
const far_edge: F32 = -5.2

const granite = srgb(0x6c7390)
const snow = srgb(0xf2f4fa)
const pine = srgb(0x1b4034)
const grass = srgb(0x8d9446)
const sinter = srgb(0xbfb5a3)

pub fn color_at(stage: Stage, at: Vec2) -> Rgb {
  var color = sky(stage, at)
  if at.y < -21 { return color }

  color = add_mountains(stage, at, color)
  color = add_forest(
    stage,
    at,
    color,
    foot: far_edge - 0.6 - noise(vec2(at.x * 0.04, 3)) * 3.4,
    size: 0.6,
    haze: 0.2,
  )
  color = add_forest(stage, at, color, foot: far_edge - 0.4, size: 1, haze: 0.07)
  color = color.mix(basin_floor(stage, at), stage.cover(far_edge - at.y))
  if at.y > far_edge + 0.3 { return color }
  add_forest(stage, at, color, foot: far_edge + 0.4, size: 1.7, haze: 0)
}

fn sky(stage: Stage, at: Vec2) -> Rgb {
  day = stage.day
  from_sun = (at - day.sun).length()
  sun = day.light * (exp(from_sun * -0.22) * 0.55 + stage.cover(from_sun - 1.3) * 2)
    * (1 - day.night)
  clear =
    day.horizon.mix(day.zenith, smoothstep(-5, -28, at.y)) + sun + night_sky(stage, at) * day.night

  drifted = at * vec2(0.035, 0.2) - vec2(stage.time * 0.008, 0)
  cloud = billows(drifted)
  underside = saturate(0.6 + (cloud - billows(drifted + vec2(0, -0.12))) * 6)
  clear.mix(day.shade.mix(day.light, underside), smoothstep(0.58, 0.85, cloud) * 0.5)
}

fn night_sky(stage: Stage, at: Vec2) -> Rgb {
  square = at.map(floor)
  luck = hash(square.x + square.y * 997)
  from_star = (at - square - vec2(fract(luck * 91), fract(luck * 577)) * 0.6 - 0.2).length()
  star = smoothstep(0.14, 0.02, from_star) * luck.powi(16)
    * (1.4 + sin(stage.time * 2 + luck * 900) * 0.5)

  from_moon = (at - stage.day.moon).length()
  crescent =
    stage.cover(max(from_moon - 1.5, 1.4 - (at - stage.day.moon - vec2(0.7, -0.3)).length()))
  rgb(0.85, 0.9, 1) * (star + crescent + exp(from_moon * -0.3) * 0.05)
}

// A zigzag from 0.0 to 1.0, with uneven peaks.
fn ridge(x: F32) -> F32 {
  (fract(x * 0.021) - 0.5).abs() * 1.0
    + (fract(x * 0.057 + 0.3) - 0.5).abs() * 0.55
    + billows(vec2(x * 0.12, 7)) * 0.25
}

fn add_mountains(stage: Stage, at: Vec2, behind: Rgb) -> Rgb {
  below_crest = at.y + 7.5 + ridge(at.x) * 10
  crags = billows(at * vec2(0.4, 0.3)) - 0.5

  // The line between a peak's lit and shaded faces wanders as it comes down.
  x = at.x + crags * below_crest * 2
  sunward = (ridge(x - 0.7) - ridge(x + 0.7)) * (stage.day.sun.x - camera.middle)
  surface = granite.mix(snow, stage.cover(at.y + 13.4 + crags * 5))
  lit = surface * stage.day.shade.mix(stage.day.light, smoothstep(-0.25, 0.25, sunward))
  behind.mix(
    lit.mix(stage.day.horizon, 0.16 + smoothstep(-14, -5, at.y) * 0.35),
    stage.cover(-below_crest),
  )
}

// A row of lodgepole pines that are `size` meters apart, and the ground under them.
fn add_forest(stage: Stage, at: Vec2, behind: Rgb, foot: F32, size: F32, haze: F32) -> Rgb {
  slot = at.x / size + size * 300
  luck = hash(slot)
  grove = smoothstep(0.28, 0.4, noise(vec2(floor(slot) * 0.17, size)) / size)
  below_tip = at.y - foot + size * (1.4 + luck * 1.5) * grove
  half_width = below_tip * (0.1 + fract(below_tip * 3 / size + luck) * 0.07)
  tree = (fract(slot) - 0.5).abs() * size - half_width
  color = (pine * stage.day.light * (0.9 + noise(at * vec2(3, 1.2) / size) * 0.5)).mix(
    stage.day.horizon, haze,
  )
  behind.mix(color, stage.cover(min(max(tree, -below_tip), foot - at.y)))
}

fn basin_floor(stage: Stage, at: Vec2) -> Rgb {
  patches = billows(at * vec2(0.09, 0.8))
  grassiness = smoothstep(0.98, 1.03, patches + at.y / far_edge * 0.75)
  grain = 0.8 + billows(at * vec2(0.6, 4)) * 0.36
  sinter.mix(grass, grassiness) * stage.day.light * grain
}
