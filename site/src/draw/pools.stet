// The mouths of the vents, seen from above. The cut runs through the middle of each, so half shows.
import gpu
import graphics { RenderPass }
import shading { Quad, Rgb, Rgba, Vec2, noise, smoothstep, srgb, vec2 }
import ../rules/vents { Vent }
import ./paint { Stage, billows, ramp }

// The mats of bacteria around warm water, from the shore outward.
const mat_colors = [srgb(0xbfd64a), srgb(0xfad02c), srgb(0xf08a1c), srgb(0xc4501e), srgb(0x8f5a3c)]
const deep_cold = srgb(0x1b4f96)
const deep_warm = srgb(0x0b93a8)
const deep_hot = srgb(0x0a74e0)
const shallows = srgb(0x5be0c8)
const dry_throat = srgb(0x2a2028)

// `radii` are the half width and the height of the opening, and `wetness` runs from 0.0 to 1.0.
data Pool { center: Vec2, radii: Vec2, celsius: F32, wetness: F32 }

pub fn draw(edit pass: RenderPass, stage: Stage, vents: [Vent]) {
  pass.draw_quads(
    gpu.Buffer.of(vents.map(vent => Pool.of(vent))),
    :alpha,
    pool => Quad.rectangle(pool.center - vec2(0, 2.5), vec2(pool.radii.x * 2 + 18, 5), 0),
    (pixel, pool) => pool.color_at(pixel.position_2d(), stage),
  )
}

// Averaging over the record makes the water and the mats come and go gradually.
fn Pool.of(vent: Vent) -> Pool {
  half_width = F32(vent.width()) / 2 + 0.2
  last_second = vent.record.latest(1)
  Pool {
    center: vec2(F32(vent.center()), 0),
    radii: vec2(half_width, min(0.25 + half_width * 0.3, 2.5)),
    celsius: F32(vent.record.mean_celsius(30)),
    wetness: F32(last_second.count(sample => sample.activity != :dry))
      / F32(max(last_second.size, 1)),
  }
}

fn Pool.color_at(self, at: Vec2, stage: Stage) -> Rgba {
  offset = at - @center
  radius = max((offset / @radii).length(), 0.001)
  on_ground = offset * vec2(1, 3)
  from_shore = on_ground.length() * (1 - 1 / radius) + (billows(at * vec2(0.6, 2)) - 0.5) * at.y

  // Runoff draws the mats out into rays.
  rays = billows(vec2(on_ground.x.atan2(1 - on_ground.y) * 11, @center.x + from_shore * 0.2))
  spread = min(1.5 + @radii.x * 0.7, 6) * smoothstep(12, 36, @celsius) + 0.1
  outward = from_shore / spread * (0.75 + rays * 0.6)
  mat = ramp(mat_colors, outward) * stage.day.light
  mat.mix(@water_at(at, radius, stage), smoothstep(0.2, -0.2, from_shore))
    .with_alpha(smoothstep(1.1, 0.75, outward))
}

fn Pool.water_at(self, at: Vec2, radius: F32, stage: Stage) -> Rgb {
  deep = deep_cold
    .mix(deep_warm, smoothstep(15, 35, @celsius))
    .mix(deep_hot, smoothstep(45, 65, @celsius))
  glint = smoothstep(0.65, 0.9, noise(at * vec2(0.9, 7) + vec2(stage.time * 0.3, stage.time * 0.8)))
  water =
    deep.mix(shallows, smoothstep(0.5, 1.05, radius)) * (stage.day.light + stage.day.night * 0.2)
  (dry_throat * stage.day.light * (0.3 + radius)).mix(
    water + stage.day.horizon * (glint * 0.2),
    @wetness,
  )
}
