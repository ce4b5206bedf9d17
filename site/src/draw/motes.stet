// Specks that ride the currents, so that the flow can be seen. Each shows as whatever suits its
// cell: a fleck of silt in water, a bubble where there's steam, or a drip in an empty passage.
import gpu
import graphics { Fragment, RenderPass }
import shading { Quad, Rgba, Vec2, mix, rgb, smoothstep, vec2, white }
import ../rules/grid { Place }
import ../rules/ground { Ground }
import ./dice { Dice }
import ./maps { FluidSample, Maps }
import ./paint { Stage, band }

const most_motes = 2500
const life_seconds: F32 = 2.5

type Guise = silt | bubble | drip

// `age` runs from 0.0 to 1.0.
data Mote { at: Vec2, size: F32, velocity: Vec2 = Vec2.zero(), guise: Guise = :silt, age: F32 = 0 }

pub type Motes { all: List<Mote> = [], dice: Dice = Dice() }

pub fn Motes.new() -> Motes { Motes {} }

pub fn Motes.drift(edit self, ground: Ground, seconds: F32) {
  wanted = F32(min(ground.hollows.size, most_motes))
  for _ in 0..@dice.round(wanted * seconds / life_seconds) { @scatter_one(ground) }
  for edit mote in @all {
    place = grid.place_at(mote.at.x.floor().to_int_clamped(), mote.at.y.floor().to_int_clamped())
    if place is some(inside) and ground.rock.is_open(inside) {
      mote.ride(ground, inside, seconds)
    } else {
      mote.age = 1
    }
  }

  @all.retain(mote => mote.age < 1)
}

fn Motes.scatter_one(edit self, ground: Ground) {
  count = ground.hollows.size
  place = ground.hollows[@dice.between(0, F32(count)).to_int_clamped(0, count - 1)].place
  corner = vec2(F32(grid.column_of(place)), F32(grid.row_of(place)))
  at = corner + vec2(@dice.between(0, 1), @dice.between(0, 1))
  @all.push(Mote { at, size: @dice.between(0.5, 1) })
}

fn Mote.ride(edit self, ground: Ground, place: Place, seconds: F32) {
  fluid = FluidSample.of(ground.waters.cells[place])
  @guise = if fluid.steam > 0.004 { :bubble } else if fluid.water < 0.5 { :drip } else { :silt }

  // The fastest currents are shown slowed, or a mote would be gone in a frame.
  current = ground.flow.currents[place]
  carried = vec2(F32(-current.left), F32(-current.up))
  eased = carried / (1 + carried.length() / 18)
  @velocity = match @guise {
    :silt => eased
    :bubble => eased - vec2(0, 2.5 * @size)
    :drip => vec2(0, 7 * @size)
  }

  @at += @velocity * seconds
  @age += seconds / life_seconds
}

pub fn Motes.draw(self, edit pass: RenderPass, stage: Stage, maps: Maps) {
  pass.draw_quads(
    gpu.Buffer.of(@all),
    :alpha,
    mote => mote.quad(),
    (pixel, mote) => mote.color_at(pixel, stage, maps),
  )
}

fn Mote.quad(self) -> Quad {
  if @guise == :bubble { return Quad.square(@at, 0.34 * @size) }
  Quad.stroke(@at, @at + @velocity * 0.08 + 0.01, 0.12 * @size)
}

fn Mote.color_at(self, pixel: Fragment, stage: Stage, maps: Maps) -> Rgba {
  at = pixel.position_2d()
  shown = stage.cover(max(maps.rock_at(at).wall_distance(), -at.y)) * smoothstep(1, 0.7, @age)
  radius = (pixel.uv * 2 - 1).length()
  dot = smoothstep(1, 0.3, radius)
  match @guise {
    :silt => white.with_alpha(shown * dot * smoothstep(0, 0.2, @age) * 0.35)
    :bubble => white.with_alpha(shown * mix(dot * 0.35, 1, band(radius - 0.72, 0.28)))
    :drip => rgb(0.15, 0.45, 0.95).with_alpha(shown * dot)
  }
}
