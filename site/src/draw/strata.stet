// The cut face of the rock: its layers, its gravel and its glowing depths.
import shading { Rgb, Vec2, fract, noise, rgb, saturate, sin, smoothstep, srgb, vec2, white }
import ./maps { RockSample }
import ./paint { Stage, band, billows, hash, ramp, tile_at }

const layer_colors = [
  srgb(0xd9a468), srgb(0xa9603f), srgb(0x70403f), srgb(0x432b3c), srgb(0x281b2c),
]

const crust = srgb(0xeadfc8)
const ember = rgb(1, 0.13, 0.02)
const flame = rgb(1.6, 0.62, 0.08)
const pebble = srgb(0x8794a3)
const cold_water = srgb(0x1c5d9c)

pub fn color_at(stage: Stage, at: Vec2, rock: RockSample) -> Rgb {
  roughness = billows(at * 0.45) - 0.5

  // The cut is a diagram as well as a place, so it's never as dark as the night.
  light = stage.day.light.mix(white, 0.15 + smoothstep(0, 30, at.y) * 0.5)
  stone = heated(stage, at, layers(stage, at, roughness) * light, rock, roughness)
  if rock.gravel < 0.05 { return stone }
  stone.mix(gravel(stage, at), smoothstep(0.4, 0.5, rock.gravel + roughness * 0.5))
}

fn layers(stage: Stage, at: Vec2, roughness: F32) -> Rgb {
  fold = (noise(vec2(at.x * 0.035, at.y * 0.05)) - 0.5) * min(at.y, 7)
  depth = at.y + fold + roughness * 0.7
  layer = depth * 0.42 + sin(depth * 0.6) * 0.35
  color = ramp(layer_colors, (depth - fract(layer) * 1.6) / 30 + (hash(layer) - 0.4) * 0.16)
  grain = noise(vec2(at.x * 0.5, depth * 5)) * 0.14 + noise(at * 6) * 0.1
  seam = band(fract(layer) - 0.95, 0.06) * 0.2
  (color * (0.86 + grain - seam)).mix(crust, stage.cover(at.y - 0.55 - roughness))
}

// Heat shows first as a blush, then as glowing cracks, and in hot rock the cracks run wide.
fn heated(stage: Stage, at: Vec2, stone: Rgb, rock: RockSample, roughness: F32) -> Rgb {
  tile = tile_at(at * vec2(0.36, 0.5) + roughness * 0.5)
  pulse = noise(at * 0.2 + vec2(stage.time * 0.12, stage.time * 0.3))
  glow = saturate(rock.warmth * 1.4 - 0.4).powi(2)
  crack = band(tile.edge, 0.04 + glow * 0.05)
  baked = stone * (1 - crack * 0.22 + (tile.shade - 0.5) * 0.12)
    + ember * (glow * (0.16 + tile.shade * 0.07 + crack * pulse * 1.3))
  molten = (ember * (0.2 + tile.shade * 0.3 + pulse * 0.25)).mix(
    flame,
    band(tile.edge, 0.1 + pulse * 0.35),
  )
  baked.mix(molten, smoothstep(0.2, 0.7, rock.hot * (1 + roughness * 1.5)))
}

fn gravel(stage: Stage, at: Vec2) -> Rgb {
  tile = tile_at(at * vec2(1.2, 1.6))
  trickle = 0.6 + noise(at * 1.3 - vec2(stage.time, 0))
  (cold_water * trickle).mix(pebble * (0.4 + tile.shade * 0.7), smoothstep(0.12, 0.24, tile.edge))
}
