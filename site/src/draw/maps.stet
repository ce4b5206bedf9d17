// The grid as two small textures, which the shaders blend into smooth shapes.
import graphics { Sampler, Texture, create_texture }
import shading { Rgba, Vec2, noise, rgba, smoothstep, vec2 }
import ../rules/boiling { degree }
import ../rules/cell { Cell, expansion, full }
import ../rules/geotherm { hot_rock_celsius }
import ../rules/grid { cell_count, columns, rows }
import ../rules/ground { Ground }

const plain_numbers = Sampler { repeats: false, srgb: false, mipmaps: false }
const hottest_water: F32 = 200

pub type Maps { rock: Texture, fluid: Texture }

// Each field runs from 0.0 to 1.0.
pub data RockSample { open: F32, hot: F32, gravel: F32, warmth: F32 }

// `water` and `steam` are the shares of the passage that each takes up. The rest is air.
pub data FluidSample { water: F32, steam: F32, celsius: F32 }

pub fn FluidSample.of(cell: Cell) -> FluidSample {
  water = min(F32(cell.water) / F32(full), 1)
  steam = min(F32(cell.steam * expansion) / F32(full), 1 - water)
  FluidSample { water, steam, celsius: F32(cell.temperature()) / F32(degree) }
}

pub fn Maps.new(ground: Ground) -> Maps {
  rock = List.filled_by(cell_count, place => {
    block = ground.rock.blocks[place]
    warmth = F32(ground.survey[place].celsius) / F32(hot_rock_celsius)
    (hot, gravel) = (flag(block.material == :hot_rock), flag(block.material == :wet_gravel))
    rgba(flag(block.is_open), hot, gravel, warmth).to_bytes()
  })

  var fluid = List.filled(cell_count, u32(0))
  for hollow in ground.hollows {
    sample = FluidSample.of(ground.waters.cells[hollow.place])
    fluid[hollow.place] =
      rgba(sample.water, sample.steam, sample.celsius / hottest_water, 1).to_bytes()
  }

  Maps {
    rock: create_texture(rock, columns, sampler: plain_numbers),
    fluid: create_texture(fluid, columns, sampler: plain_numbers),
  }
}

fn flag(is_set: Bool) -> F32 {
  if is_set { 1 } else { 0 }
}

// Reading a little off the mark makes straight walls look worn.
pub fn Maps.rock_at(self, at: Vec2) -> RockSample {
  wear = vec2(noise(at * 0.55), noise(at * 0.55 + 40)) - 0.5
  texel = blurred(@rock, at + wear * 0.8)
  RockSample { open: texel.r * inside_grid(at), hot: texel.g, gravel: texel.b, warmth: texel.a }
}

// Dividing by the last channel leaves the rock out of the blend, so water reaches right to a wall.
pub fn Maps.fluid_at(self, at: Vec2) -> FluidSample {
  texel = blurred(@fluid, at)
  open = max(texel.a, 0.001)
  FluidSample {
    water: texel.r / open,
    steam: texel.g / open,
    celsius: texel.b / open * hottest_water,
  }
}

// Roughly the meters to the nearest wall, which is negative inside a passage. It's only good near
// one.
pub fn RockSample.wall_distance(self) -> F32 { (0.4 - @open) * 1.4 }

// Fades to 0.0 across the sides and the bottom of the grid, so that a passage has a wall there too.
fn inside_grid(at: Vec2) -> F32 {
  smoothstep(-0.8, 0.8, min(min(at.x, F32(columns) - at.x), F32(rows) - at.y))
}

fn blurred(texture: Texture, at: Vec2) -> Rgba {
  size = vec2(F32(columns), F32(rows))
  (rising, falling) = (vec2(0.3, -0.3), vec2(0.3, 0.3))
  sum = texture.sample((at + rising) / size)
    + texture.sample((at - rising) / size)
    + texture.sample((at + falling) / size)
    + texture.sample((at - falling) / size)
  sum / 4
}
