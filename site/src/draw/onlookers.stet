// Bison that graze along the forest's edge, and visitors who hurry to watch each eruption.
import gpu
import graphics { RenderPass }
import shading { Quad, Rgb, Rgba, Vec2, clamp, mix, modulo, random, saturate, sin, srgb, vec2 }
import ../rules/grid { columns }
import ../rules/vents { Vent }
import ./camera
import ./paint { Stage, ramp }
import ./pools

const bison_count = 4
const visitor_count = 7

// Visitors keep this many meters from a jet.
const safe_distance: F32 = 13
const walking_speed: F32 = 3.5

// A mouth that reaches no more meters than this up the picture is well clear of their feet.
const harmless_reach: F32 = 1

const jackets = [srgb(0xd8362a), srgb(0xf5b81e), srgb(0x1f9a8a), srgb(0x2f5fd0), srgb(0xc03a94)]
const skins = [srgb(0xf0c8a0), srgb(0xd9a273), srgb(0xb57a4e), srgb(0x8a5634), srgb(0x5c3a26)]
const denim = srgb(0x25304a)
const hide = srgb(0x5e3c24)
const mane = srgb(0x2b1b14)

// `feet` is where it stands, `stride` is the angle that its legs have reached in their cycle, and
// `pose` goes to 1.0 as a visitor raises their arms or a bison lowers its head.
data Figure { feet: Vec2, seed: Int, stride: F32 = 0, pose: F32 = 0 }

// `attraction` is the x of the latest eruption.
pub type Onlookers { visitors: List<Figure>, attraction: F32 = camera.middle }

pub fn Onlookers.new() -> Onlookers {
  Onlookers {
    visitors: List.filled_by(visitor_count, seed => Figure {
      feet: vec2(70 + random(seed) * 14, F32(seed) * 0.15 - 3.7),
      seed,
    }),
  }
}

pub fn Onlookers.stroll(edit self, vents: [Vent], seconds: F32) {
  if vents.first_where(is_worth_watching) is some(vent) { @attraction = jet_of(vent) }
  var side: F32 = if @attraction < camera.middle + safe_distance { 1 } else { -1 }
  if not @has_dry_ground(side, vents) and @has_dry_ground(-side, vents) { side = -side }
  for edit visitor in @visitors {
    way = @attraction + side * visitor.distance() - visitor.feet.x
    step = clamp(way, -walking_speed * seconds, walking_speed * seconds)
    visitor.feet.x += step
    visitor.stride = if way.abs() < 0.1 { 0.3 } else { visitor.stride + step * 3.5 }
    is_cheering = way.abs() < 3 and vents.any(is_worth_watching)
    visitor.pose = saturate(visitor.pose + (if is_cheering { seconds * 3 } else { -seconds }))
  }
}

// How far from a jet a visitor likes to stand.
fn Figure.distance(self) -> F32 { safe_distance + F32(@seed) * 1.2 + random(@seed) }

fn Onlookers.has_dry_ground(self, side: F32, vents: [Vent]) -> Bool {
  @visitors.all(visitor => {
    x = @attraction + side * visitor.distance()
    0 <= x <= F32(columns) and pools.reach_at(x, vents) <= harmless_reach
  })
}

// Visitors go round behind a wide mouth, where the bison already keep.
fn Onlookers.clear_of(self, vents: [Vent]) -> List<Figure> {
  @visitors.map(visitor => {
    detour = max(pools.reach_at(visitor.feet.x, vents) - harmless_reach, 0) * 0.9
    Figure { ..visitor, feet: visitor.feet - vec2(0, detour) }
  })
}

fn is_worth_watching(vent: Vent) -> Bool {
  vent.record.current_eruption() is not none and vent.character.kind is :geyser | :unknown
}

// The x of a vent's highest jet, or of its hottest water while that pauses.
fn jet_of(vent: Vent) -> F32 {
  outlet = vent.outlets.max_by(outlet => (outlet.latest.height, outlet.latest.celsius))
    else panic("a vent has an outlet")
  F32(outlet.center())
}

// Each bison walks and grazes by turns, and comes round again once it's out of sight.
fn bison_at(time: F32, seed: Int) -> Figure {
  mood = time * 0.2 + F32(seed) * 2.1
  walked = (mood - sin(mood)) * 1.5
  x = modulo(walked + F32(seed) * 2 + 150, F32(columns) + 80) - 40
  Figure {
    feet: vec2(x, F32(seed) * 0.2 - 4.6),
    seed,
    stride: walked * 6,
    pose: saturate(mood.cos() * 2),
  }
}

pub fn Onlookers.draw(self, edit pass: RenderPass, stage: Stage, vents: [Vent]) {
  pass.draw_quads(
    gpu.Buffer.of(List.filled_by(bison_count, seed => bison_at(stage.time, seed))),
    :alpha,
    bison => bison.quad(),
    (pixel, bison) => bison.as_bison(pixel.position_2d() - bison.feet, stage),
  )
  pass.draw_quads(
    gpu.Buffer.of(@clear_of(vents)),
    :alpha,
    visitor => visitor.quad(),
    (pixel, visitor) => visitor.as_visitor(pixel.position_2d() - visitor.feet, stage),
  )
}

fn Figure.quad(self) -> Quad { Quad.rectangle(@feet - vec2(0, 1.1), vec2(4, 2.6), 0) }

fn Figure.as_bison(self, at: Vec2, stage: Stage) -> Rgba {
  head = vec2(1.15, mix(-0.95, -0.4, @pose))
  swing = sin(@stride) * 0.18
  var outline =
    min(limb(at, vec2(-0.75, -0.95), vec2(0.2, -1), 0.42), (at - vec2(0.35, -1.12)).length() - 0.65)
  outline = min(outline, limb(at, vec2(0.6, -1.05), head, 0.34))
  for k in 0..4 {
    hip = vec2(F32(k / 2) * 1.2 + F32(k % 2) * 0.25 - 0.95, -0.7)
    outline = min(outline, limb(at, hip, vec2(hip.x + swing * F32(k % 2 * 2 - 1), 0), 0.09))
  }

  (hide.mix(mane, saturate(at.x + 0.3)) * stage.day.light).with_alpha(stage.cover(outline))
}

// A visitor is the same on both sides, so only the right half is described.
fn Figure.as_visitor(self, from_feet: Vec2, stage: Stage) -> Rgba {
  at = vec2(from_feet.x.abs(), from_feet.y) * (1 + random(@seed +% 50).powi(3) * 0.5)
  wave = sin(stage.time * 9 + F32(@seed)) * 0.1
  hand = vec2(0.3, -0.8).mix(vec2(0.45 + wave, -1.95), @pose)
  legs = limb(at, vec2(0.06, -0.8), vec2(0.06 + sin(@stride).abs() * 0.25, 0), 0.09)
  jacket =
    min(limb(at, vec2(0, -0.9), vec2(0, -1.25), 0.21), limb(at, vec2(0.15, -1.3), hand, 0.07))
  head = (at - vec2(0, -1.65)).length() - 0.18

  dressed = denim.mix(ramp(jackets, F32(@seed % 5) / 4), stage.cover(jacket))
  color = dressed.mix(ramp(skins, random(@seed +% 20)), stage.cover(head))
  (color * stage.day.light).with_alpha(stage.cover(min(legs, min(jacket, head))))
}

// The distance to a line that has round ends.
fn limb(at: Vec2, start: Vec2, end: Vec2, radius: F32) -> F32 {
  along = saturate((at - start).dot(end - start) / (end - start).length_squared())
  (at - start.mix(end, along)).length() - radius
}
