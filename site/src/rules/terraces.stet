// The mineral terraces that erupted water leaves where it lands.
import bytes { Bytes }
import ./grid { Column, columns }
import ./rock { Rock }
import ./vents { Outlet, Vent, jet_meters }

// The surface is divided into sites, each of which grows its own stack of ledges.
pub const site_width = 2
const site_count = columns / site_width
const most_ledges = 6

// Cooler water than this carries no minerals.
const least_celsius = 80

pub type Mineral = silica | sulfur | ochre | iron | copper

// `grams` is how much water has run over the ledge.
pub data Ledge { mineral: Mineral, grams: Int = 0 }

// Each stack has its lowest ledge first.
pub type Terraces { pub readonly stacks: List<List<Ledge>> } where stacks.size == site_count

pub Terraces is Bytes

// What an outlet threw in one tick. `reach` is how many meters it spreads on each side of `center`.
data Splash { center: F64, reach: F64, grams: Int, celsius: Int, is_steamy: Bool }

pub fn Terraces.new() -> Terraces { Terraces { stacks: List.filled(site_count, List<Ledge>()) } }

// Higher ledges take much more water, so a mound appears quickly and then grows for a long time.
fn grams_to_finish(tier: Int) -> Int { 500_000 * (1 + tier * tier * 2) }

// How much of the ledge has been built, from 0.0 to 1.0.
pub fn Ledge.growth(self, tier: Int) -> F64 { min(F64(@grams) / F64(grams_to_finish(tier)), 1.0) }

pub fn site_center(site: Int) -> F64 { (F64(site) + 0.5) * F64(site_width) }

// How many ledges high the mound is over a column.
pub fn Terraces.tiers_over(self, column: Column) -> F64 {
  stack = @stacks[column / site_width]
  top = stack.last() else return 0.0
  F64(stack.size - 1) + top.growth(stack.size - 1)
}

pub fn Terraces.catch_spray(edit self, vent: Vent, rock: Rock) {
  // Only hot water that has really left a vent builds anything.
  claim if every outlet in vent.outlets {
    outlet.outflow.water == 0 or outlet.latest.celsius < 80
  } {
    identical(self, old self)
  }

  @deposit(vent.outlets.map(outlet => Splash.of(outlet, vent)), rock)
}

// Water runs across the mouth to its nearer shore, and five meters on, besides what it's thrown.
fn Splash.of(outlet: Outlet, vent: Vent) -> Splash {
  is_steamy = outlet.latest.activity == :steaming
  to_shore = F64(min(outlet.column - vent.first, vent.last - outlet.column)) + 0.5
  thrown = if is_steamy { 0.0 } else { jet_meters(outlet.outflow.speed) * 0.8 }
  Splash {
    center: outlet.center(),
    reach: to_shore + 5.0 + thrown,
    grams: if is_steamy { outlet.outflow.water / 4 } else { outlet.outflow.water },
    celsius: outlet.latest.celsius,
    is_steamy,
  }
}

// Where several splashes land together, the one that brings the most gives a new ledge its mineral.
fn Terraces.deposit(edit self, splashes: [Splash], rock: Rock) {
  hot = splashes.filter(splash => splash.grams != 0 and splash.celsius >= least_celsius)
  if hot.is_empty() { return }
  for site, edit stack in @stacks {
    if not has_footing(site, rock) { continue }
    grams = hot.sum(splash => splash.grams_at(site))
    if grams > 0 and hot.max_by(splash => splash.grams_at(site)) is some(most) {
      build(edit stack, most.mineral_at(most.nearness_to(site)), grams, most_ledges_at(site))
    }
  }
}

// This is 1.0 at the splash's center, and 0.0 beyond its reach.
fn Splash.nearness_to(self, site: Int) -> F64 {
  max(1.0 - (site_center(site) - @center).abs() / @reach, 0.0)
}

fn Splash.grams_at(self, site: Int) -> Int {
  nearness = @nearness_to(site)
  share = 1.5 * nearness * nearness * F64(site_width) / @reach
  (F64(@grams) * share).to_int_clamped()
}

// Water cools as it runs outward, and leaves a different mineral at each temperature.
fn Splash.mineral_at(self, nearness: F64) -> Mineral {
  if @is_steamy and nearness > 0.4 { return :sulfur }
  mineral_left_at((F64(@celsius) * nearness).to_int_clamped(0, 100))
}

table mineral_left_at(celsius: Int) -> Mineral {
  0..=24  => :copper
  25..=44 => :iron
  45..=64 => :ochre
  else    => :silica
}

// A mound steps down to the ends of the basin, so that it never stops in a cliff.
fn most_ledges_at(site: Int) -> Int { min(most_ledges, min(site + 1, site_count - site)) }

// A ledge keeps the mineral that it began with.
fn build(edit stack: List<Ledge>, mineral: Mineral, grams: Int, most: Int) {
  if stack.is_empty() or stack[stack.size - 1].growth(stack.size - 1) == 1.0 {
    if stack.size == most { return }
    stack.push(Ledge { mineral })
  }

  stack[stack.size - 1].grams += grams
}

// Ledges can bridge a narrow throat, but not a pool.
fn has_footing(site: Int, rock: Rock) -> Bool {
  not rock.is_open(site * site_width) or not rock.is_open(site * site_width + 1)
}

// Removes the ledges whose ground has been carved away.
pub fn Terraces.undermine(edit self, rock: Rock) {
  for site, edit stack in @stacks {
    if not has_footing(site, rock) { stack.clear() }
  }
}
