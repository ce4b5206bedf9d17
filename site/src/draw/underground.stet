// Everything under the surface: the rock, and the passages with their water and steam.
import shading { Rgb, Vec2, noise, smoothstep, srgb, vec2 }
import ../rules/grid { columns }
import ./maps { FluidSample, Maps }
import ./paint { Stage, band, billows, ramp }
import ./strata

// These stand for 10, 45, 80, 115 and 150 degrees, as in the legend in style.css.
const water_colors = [
  srgb(0x174ea6), srgb(0x1495c8), srgb(0x3fd9cb), srgb(0xf3eea0), srgb(0xff8f7a),
]

const darkness = srgb(0x120d18)
const sinter = srgb(0xcdbfb0)
const steam_white = srgb(0xf4f6ff)

pub fn water_color(celsius: F32) -> Rgb { ramp(water_colors, (celsius - 10) / 140) }

pub fn color_at(stage: Stage, maps: Maps, at: Vec2) -> Rgb {
  rock = maps.rock_at(at)

  // The rock beyond the grid can't be carved, so it's in shadow.
  beyond = smoothstep(0, 2, max(-at.x, at.x - F32(columns)))
  stone = strata.color_at(stage, at, rock) * (1 - beyond * 0.5)
  if rock.open < 0.005 { return stone }

  wall = rock.wall_distance()
  lined = (stone * smoothstep(0.1, 0.58, wall)).mix(sinter * 0.6, stage.cover(wall - 0.16))
  roundness = 0.55 + smoothstep(0.05, -0.4, wall) * 0.45
  lined.mix(contents(stage, at, maps.fluid_at(at)) * roundness, stage.cover(wall))
}

fn contents(stage: Stage, at: Vec2, fluid: FluidSample) -> Rgb {
  ripple = billows(at * 0.9 + vec2(0, stage.time * 0.7))
  froth = billows(at * vec2(1.5, 1.1) + vec2(0, stage.time * 6))
  water = water_color(fluid.celsius + (ripple - 0.5) * 10) * (0.9 + band(ripple - 0.5, 0.06) * 0.16)

  // Steam whips the water around it into froth, so only air leaves a clean surface.
  level = fluid.water + fluid.steam - 0.5 + (ripple - 0.5) * 0.2
  damp = darkness + water * (fluid.water * froth * 0.5)
  pooled =
    damp.mix(water, smoothstep(-0.05, 0.05, level)) + water * (band(level - 0.04, 0.08) * 0.5)

  steaminess = smoothstep(0.2, 0.6, fluid.steam * (0.3 + froth * 1.5))
  pooled.mix(steam_white * (0.5 + froth * 0.7), steaminess)
}
