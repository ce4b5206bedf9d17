// The whole simulation, with nothing about how it's drawn.
import ./cracks { Cracks, Stroke }
import ./fracture { Fracture }
import ./grid
import ./ground { Ground }
import ./openings
import ./rock { Rock }
import ./terraces { Terraces }
import ./vents { Vents, keep_their_words, watch_over, were_given }

pub type Park {
  pub readonly ground: Ground,
  pub readonly vents: Vents,
  pub readonly terraces: Terraces = Terraces(),
  fracture: Fracture = Fracture(),
  cracks: Cracks = Cracks(),
}
  claim watch_over(@vents.all, @ground.rock)

pub data KeptPark {
  ground: Ground,
  vents: Vents,
  terraces: Terraces,
  fracture: Fracture,
  cracks: Cracks,
}

pub Park is StandIn {
  fn stand_in(self) -> KeptPark {
    KeptPark {
      ground: @ground,
      vents: @vents,
      terraces: @terraces,
      fracture: @fracture,
      cracks: @cracks,
    }
  }

  fn from_stand_in(take kept: KeptPark) -> Park? {
    KeptPark { ground, vents, terraces, fracture, cracks } = take kept
    if vents.all.map(vent => (vent.first, vent.last)) != openings.find(ground.rock) { return none }
    Park { ground, vents, terraces, fracture, cracks }
  }
}

pub fn Park.new(take rock: Rock) -> Park { Park { vents: Vents(rock), ground: Ground(rock) } }

pub fn Park.reshape(edit self, take rock: Rock) {
  claim keep_their_words(old @vents.all, @vents.all)

  if rock == @ground.rock { return }
  @vents.follow(rock)
  @terraces.undermine(rock)
  @cracks.follow(rock)
  @ground.reshape(rock)
}

// Changes the rock as part of a stroke, which can then be taken back.
pub fn Park.carve(edit self, take rock: Rock, edit stroke: Stroke) {
  stroke.extend(@ground.rock, rock, @cracks)
  @reshape(rock)
}

pub fn Park.take_back(edit self, stroke: Stroke) {
  @reshape(@cracks.take_back(stroke, @ground.rock))
}

// Returns true if that changed the vent's words.
pub fn Park.give_words(edit self, id: Int, words: Str) -> Bool {
  claim were_given(old @vents.all, @vents.all, id, words)

  // Naming touches no water, rock, terrace or crack.
  claim identical(self, Park { ..old self, vents: @vents })

  @vents.give_words(id, words)
}

pub fn Park.tick(edit self) {
  // The vents see each tick once, just as the ground reported it.
  claim Ground.tick.calls.size == 1 and Vents.watch.calls.size == 1
  claim before Vents.watch(_, seen, cells) {
    cells.size == grid.cell_count
      and any Ground.tick returned reported { identical(seen, reported[..]) }
  }

  claim keep_their_words(old @vents.all, @vents.all)

  discharges = @ground.tick()
  @vents.watch(discharges, @ground.waters.cells)
  for vent in @vents.all { @terraces.catch_spray(vent, @ground.rock) }
  if @fracture.tick(@ground, edit @cracks) is some(cracked) { @reshape(cracked) }
}
