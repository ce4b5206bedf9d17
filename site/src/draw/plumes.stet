// The spray and the clouds over the vents. They show water that the rules have already counted as
// being in the air.
import gpu
import graphics { Fragment, RenderPass }
import shading { Quad, Rgb, Rgba, Vec2, exp, noise, rgb, saturate, smoothstep, sqrt, vec2, white }
import ../rules/cell { full }
import ../rules/flow { Discharge }
import ../rules/terraces { Terraces }
import ../rules/timing { ticks_per_second }
import ../rules/vents { Outlet, Vent, jet_meters }
import ./dice { Dice }
import ./ledges
import ./paint { Stage, billows }

const gravity: F32 = 16
const most_drops = 5000
const most_puffs = 700

// `floor` is the y at which a drop lands.
data Drop { at: Vec2, velocity: Vec2, radius: F32, floor: F32 }

// `age` runs from 0.0 to 1.0 over `life` seconds.
data Puff { at: Vec2, velocity: Vec2, radius: F32, density: F32, life: F32, age: F32 = 0 }

pub type Plumes { drops: List<Drop> = [], puffs: List<Puff> = [], dice: Dice = Dice() }

pub fn Plumes.new() -> Plumes { Plumes {} }

fn tonnes_per_second(grams_per_tick: Int) -> F32 {
  F32(grams_per_tick * ticks_per_second) / F32(full)
}

// Every vent thins out together as the limit nears, so that none is left with nothing.
fn room_left(count: Int, most: Int) -> F32 { saturate(2 - 2 * F32(count) / F32(most)) }

pub fn Plumes.feed(edit self, vent: Vent, terraces: Terraces, time: F32, seconds: F32) {
  all_warmth = vent.outlets.sum(warmth_of)
  for outlet in vent.outlets {
    mouth = ledges.mouth_of(outlet, terraces)
    surge = 0.75 + noise(vec2(time * 2.5, mouth.x)) * 0.35
    height = F32(jet_meters(outlet.outflow.speed)) * surge
    if height > 0.3 { @spray(outlet.outflow, mouth, height, seconds) }
    @blow(outlet.outflow, mouth, height, seconds)
    @simmer(warmth_of(outlet), all_warmth, mouth, seconds)
  }
}

fn Plumes.somewhere_in(edit self, mouth: Vec2) -> Vec2 { mouth + vec2(@dice.between(-0.4, 0.4), 0) }

fn Plumes.spray(edit self, outflow: Discharge, mouth: Vec2, height: F32, seconds: F32) {
  // Steam tears a few times its own weight of water into mist, and only the rest falls as drops.
  water = tonnes_per_second(max(outflow.water - 3 * outflow.steam, 0))
  rate = sqrt(water * height) * 130 * room_left(@drops.size, most_drops)
  for _ in 0..@dice.round(rate * seconds) {
    speed = sqrt(2 * gravity * height * @dice.between(0.3, 1))
    velocity = vec2(@dice.between(-0.16, 0.16) * @dice.between(0, 1), -1) * speed
    @drops.push(Drop {
      at: @somewhere_in(mouth) + velocity * @dice.between(0, seconds),
      velocity,
      radius: 0.05 + @dice.between(0, 1).powi(6) * 0.22,
      floor: @dice.between(mouth.y - 0.5, 0),
    })
  }
}

fn Plumes.blow(edit self, outflow: Discharge, mouth: Vec2, height: F32, seconds: F32) {
  steam = sqrt(tonnes_per_second(outflow.steam))
  for _ in 0..@dice.round(steam * 55 * room_left(@puffs.size, most_puffs) * seconds) {
    velocity = vec2(@dice.between(-0.07, 0.07), @dice.between(-1.2, -0.3)) * (height + 2)
    @puffs.push(Puff {
      at: @somewhere_in(mouth) + velocity * @dice.between(0, seconds),
      velocity,
      radius: 0.8,
      density: min(0.15 + steam * 0.7, 0.7),
      life: @dice.between(2, 5.5),
    })
  }
}

fn warmth_of(outlet: Outlet) -> F32 { smoothstep(20, 90, F32(outlet.latest.celsius)) }

// Hot water steams a little in the cool air, even when it isn't boiling. A vent's wisps are shared
// among its outlets by their warmth.
fn Plumes.simmer(edit self, warmth: F32, all_warmth: F32, mouth: Vec2, seconds: F32) {
  share = if warmth > 0 { warmth / all_warmth } else { 0 }
  rate = sqrt(all_warmth) * share * 3 * room_left(@puffs.size, most_puffs)
  for _ in 0..@dice.round(rate * seconds) {
    at = @somewhere_in(mouth) - vec2(0, 1)
    @puffs.push(Puff {
      at,
      velocity: Vec2.zero(),
      radius: 1.2,
      density: 0.16,
      life: @dice.between(3, 5),
    })
  }
}

pub fn Plumes.drift(edit self, time: F32, seconds: F32) {
  wind = noise(vec2(time * 0.04, 0.5)) * 5 - 1.5
  for edit drop in @drops {
    pull = vec2((wind - drop.velocity.x) * 0.3, gravity) * seconds
    drop.at += (drop.velocity + pull / 2) * seconds
    drop.velocity += pull
  }

  for edit puff in @puffs {
    eddy = noise(puff.at * 0.2 + vec2(0, time * 0.4)) * 4 - 2
    breeze = vec2(wind * smoothstep(2, -16, puff.at.y) + eddy, -1.4)
    puff.velocity = breeze.mix(puff.velocity, exp(seconds * -1.4))
    puff.at += puff.velocity * seconds
    puff.radius += (0.4 + puff.velocity.length() * 0.09) * seconds
    puff.age += seconds / puff.life
  }

  @drops.retain(drop => drop.velocity.y < 0 or drop.at.y < drop.floor)
  @puffs.retain(puff => puff.age < 1)
}

pub fn Plumes.draw(self, edit pass: RenderPass, stage: Stage) {
  pass.draw_quads(
    gpu.Buffer.of(@puffs),
    :alpha,
    puff => Quad.square(puff.at, puff.radius),
    (pixel, puff) => puff.color_at(pixel, stage),
  )
  pass.draw_quads(
    gpu.Buffer.of(@drops),
    :alpha,
    drop => Quad.stroke(drop.at, drop.at + drop.velocity * 0.05, max(drop.radius, stage.pixel)),
    (pixel, drop) => drop.color_at(pixel, stage),
  )
}

// A puff's life doubles as its random seed.
fn Puff.color_at(self, pixel: Fragment, stage: Stage) -> Rgba? {
  offset = pixel.uv * 2 - 1
  if offset.length() > 1 { return none }
  lumps = billows(offset * 1.7 + vec2(@life * 90, @age * 2))
  body = smoothstep(1, 0.45, offset.length() + (1 - lumps) * 0.5)
  sunward = saturate(
    0.3 + offset.dot((stage.day.sun - @at).normalize_or_zero() - vec2(0, 0.7)) * 0.6 + lumps * 0.7
  )

  // A slow puff gathers gradually, so that it doesn't pop into view.
  gathered = saturate(@age * 4 - @velocity.y * 0.15)
  fade = gathered * (1 - @age).powi(2) * smoothstep(0.2, -0.4, pixel.position_2d().y)
  lit_mist(stage, sunward).with_alpha(body * fade * @density)
}

fn Drop.color_at(self, pixel: Fragment, stage: Stage) -> Rgba {
  body = smoothstep(0.5, 0.1, (pixel.uv - 0.5).length()) * stage.cover(pixel.position_2d().y)
  is_rising = smoothstep(6, -6, @velocity.y)
  tint = rgb(0.62, 0.86, 1).mix(white, saturate(@radius * 6))
  (lit_mist(stage, 1) * tint).with_alpha(body * (0.4 + is_rising * 0.45))
}

// Mist is a little whiter than the light, so that an eruption stands out at dusk and at night.
fn lit_mist(stage: Stage, sunward: F32) -> Rgb {
  stage.day.shade.mix(stage.day.light.mix(white, 0.45), sunward)
}
