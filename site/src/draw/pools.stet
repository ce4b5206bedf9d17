// The mouths of the vents, seen from above. The cut runs through the middle of each, so half shows.
import gpu
import graphics { RenderPass }
import shading {
  Quad, Rgb, Rgba, Vec2, clamp, fract, mix, noise, saturate, smoothstep, sqrt, srgb, vec2,
}
import ../rules/grid { columns }
import ../rules/vents { Vent }
import ./paint { Stage, billows, ramp }

// The mats of bacteria around warm water, from the shore outward.
const mat_colors = [srgb(0xbfd64a), srgb(0xfad02c), srgb(0xf08a1c), srgb(0xc4501e), srgb(0x8f5a3c)]
const deep_cold = srgb(0x1b4f96)
const deep_warm = srgb(0x0b93a8)
const deep_hot = srgb(0x0a74e0)
const cold_shallows = srgb(0x5d9bd0)
const warm_shallows = srgb(0x5be0c8)
const bare_shore = srgb(0x8a8478)
const dry_throat = srgb(0x2a2028)

// `radii` are the half width and the height of the opening, and `wetness` runs from 0.0 to 1.0.
// `hottest` is the temperature of its hottest part.
data Pool { center: Vec2, radii: Vec2, hottest: F32, wetness: F32 }

pub fn draw(edit pass: RenderPass, stage: Stage, vents: [Vent]) {
  var temperatures: [F32; columns] = [0; columns]
  for vent in vents {
    for outlet in vent.outlets { temperatures[outlet.column] = F32(outlet.mean_celsius()) }
  }

  pass.draw_quads(
    gpu.Buffer.of(vents.map(vent => Pool.of(vent))),
    :alpha,
    pool => Quad.rectangle(pool.center - vec2(0, 2.5), vec2(pool.radii.x * 2 + 18, 5), 0),
    (pixel, pool) => {
      at = pixel.position_2d()
      pool.color_at(at, pool.celsius_near(at.x, temperatures), stage)
    },
  )
}

fn radii_of(vent: Vent) -> Vec2 {
  half_width = F32(vent.width()) / 2 + 0.2
  vec2(half_width, min(0.25 + half_width * 0.3, 2.5))
}

// About how many meters up the picture any mouth reaches at this x.
pub fn reach_at(x: F32, vents: [Vent]) -> F32 {
  vents
      .map(vent => {
        radii = radii_of(vent)
        across = (x - F32(vent.center())) / radii.x
        radii.y * sqrt(saturate(1 - across * across))
      })
      .max()
    else 0
}

// Averaging over the record makes the water and the mats come and go gradually.
fn Pool.of(vent: Vent) -> Pool {
  last_second = vent.record.latest(1)
  Pool {
    center: vec2(F32(vent.center()), 0),
    radii: radii_of(vent),
    hottest: F32(vent.record.mean_celsius(30)),
    wetness: F32(last_second.count(sample => sample.activity != :dry))
      / F32(max(last_second.size, 1)),
  }
}

// The temperature of the nearest part of the mouth, blended from one column to the next.
fn Pool.celsius_near(self, x: F32, temperatures: [F32; columns]) -> F32 {
  to_end = max(@radii.x - 0.7, 0)
  column = max(clamp(x, @center.x - to_end, @center.x + to_end) - 0.5, 0)
  mix(
    temperatures[column.to_int_clamped(0, columns - 1)],
    temperatures[(column + 1).to_int_clamped(0, columns - 1)],
    fract(column),
  )
}

// How far the mats have spread, from 0.0 to 1.0. A warm pool's runoff feeds them even along its
// lukewarm shores, but nothing grows beside cold water.
fn Pool.growth_beside(self, celsius: F32) -> F32 {
  min(smoothstep(12, 36, @hottest), sqrt(saturate((celsius - 11) / 22)))
}

fn Pool.color_at(self, at: Vec2, celsius: F32, stage: Stage) -> Rgba {
  offset = at - @center
  radius = max((offset / @radii).length(), 0.001)
  on_ground = offset * vec2(1, 3)
  from_shore = on_ground.length() * (1 - 1 / radius) + (billows(at * vec2(0.6, 2)) - 0.5) * at.y

  // Runoff draws the mats out into rays.
  rays = billows(vec2(on_ground.x.atan2(1 - on_ground.y) * 11, @center.x + from_shore * 0.2))
  growth = @growth_beside(celsius)
  spread = min(1.5 + @radii.x * 0.7, 6) * growth + 0.1
  outward = from_shore / spread * (0.75 + rays * 0.6)
  mat = bare_shore.mix(ramp(mat_colors, outward), smoothstep(0, 0.1, growth)) * stage.day.light
  mat.mix(@water_at(at, radius, celsius, stage), smoothstep(0.2, -0.2, from_shore))
    .with_alpha(smoothstep(1.1, 0.75, outward))
}

fn Pool.water_at(self, at: Vec2, radius: F32, celsius: F32, stage: Stage) -> Rgb {
  deep =
    deep_cold.mix(deep_warm, smoothstep(15, 35, celsius)).mix(deep_hot, smoothstep(45, 65, celsius))
  shallows = cold_shallows.mix(warm_shallows, smoothstep(10, 18, celsius))
  glint = smoothstep(0.65, 0.9, noise(at * vec2(0.9, 7) + vec2(stage.time * 0.3, stage.time * 0.8)))
  water =
    deep.mix(shallows, smoothstep(0.5, 1.05, radius)) * (stage.day.light + stage.day.night * 0.2)
  (dry_throat * stage.day.light * (0.3 + radius)).mix(
    water + stage.day.horizon * (glint * 0.2),
    @wetness,
  )
}
