// The terraces. Each ledge is a shallow basin of water, with a rim and a fluted skirt.
import gpu
import graphics { RenderPass }
import shading {
  Quad, Rgb, Rgba, Vec2, noise, random, saturate, smoothstep, sqrt, srgb, vec2, white,
}
import ../rules/terraces { Ledge, Mineral, Terraces, site_center }
import ../rules/vents { Outlet }
import ./paint { Stage }

const tier_height: F32 = 1

// A basin is round, and is seen from a low angle.
const foreshortening: F32 = 0.13

const shallow_water = srgb(0x5fd8e0)

table color_of(mineral: Mineral) -> Rgb {
  :silica => srgb(0xf6ecdc)
  :sulfur => srgb(0xf2d23c)
  :ochre  => srgb(0xf0a03e)
  :iron   => srgb(0xc8532c)
  :copper => srgb(0x4fa383)
}

// `at` is the center of the basin's top.
data Basin { at: Vec2, radius: F32, skirt: F32, color: Rgb, is_wet: Bool }

// Where an outlet's water comes out, which rises as its mound grows.
pub fn mouth_of(outlet: Outlet, terraces: Terraces) -> Vec2 {
  vec2(F32(outlet.center()), F32(terraces.tiers_over(outlet.column)) * -tier_height)
}

pub fn draw(edit pass: RenderPass, stage: Stage, terraces: Terraces) {
  var basins = List<Basin>()
  for site, stack in terraces.stacks {
    for tier, ledge in stack { basins.push(Basin.of(ledge, site, tier)) }
  }

  // The higher a ledge's foot is, the farther back it stands.
  basins.sort_by(basin => basin.at.y + basin.skirt)
  pass.draw_quads(
    gpu.Buffer.of(basins),
    :alpha,
    basin => Quad.rectangle(basin.at + vec2(0, 0.5), vec2(basin.radius * 2.2, 2.8), 0),
    (pixel, basin) => basin.color_at(pixel.position_2d(), stage),
  )
}

fn Basin.of(ledge: Ledge, site: Int, tier: Int) -> Basin {
  (seed, growth) = (site * 100 + tier * 3, sqrt(F32(ledge.growth(tier))))
  foot = vec2(
    F32(site_center(site)) + random(seed) * 1.4 - 0.7,
    F32(tier) * -tier_height - random(seed + 1) * 0.3,
  )
  skirt = (tier_height - 0.1) * growth
  radius = (1.4 + random(seed + 2) * 0.8) * sqrt(growth) + 0.01
  Basin {
    at: foot - vec2(0, skirt),
    radius,
    skirt,
    color: color_of(ledge.mineral),
    is_wet: ledge.mineral != :sulfur,
  }
}

fn Basin.color_at(self, at: Vec2, stage: Stage) -> Rgba {
  offset = at - @at
  across = offset.x / @radius
  scallop = 0.8 + noise(vec2(at.x * 1.8, @at.x * 9)) * 0.4
  lip = sqrt(saturate(1 - across * across)) * @radius * foreshortening * scallop
  outline = max(max(-lip - offset.y, offset.y - lip - @skirt), offset.x.abs() - @radius)

  flutes = noise(vec2(at.x * 5, at.y * 0.6 + @at.x * 9))
  sunward = saturate(0.75 + across * (stage.day.sun - at).normalize_or_zero().x * 0.5)
  overhang = 1 - saturate(offset.y - lip) * 0.45
  skirt =
    @color * stage.day.shade.mix(stage.day.light, sunward) * ((0.62 + flutes * 0.5) * overhang)

  wet = if @is_wet { smoothstep(0.05, 0.12, lip - offset.y.abs()) } else { 0 }
  top = @color.mix(white, 0.35).mix(shallow_water, wet * 0.9) * stage.day.light
  skirt.mix(top, stage.cover(offset.y - lip)).with_alpha(stage.cover(outline))
}
