// The park as a visitor meets it, with time running at the pace of the frames.
import ./draw/motes { Motes }
import ./draw/onlookers { Onlookers }
import ./draw/plumes { Plumes }
import ./hand { Hand }
import ./rules/park { Park }
import ./rules/rock { Rock, Spot, Tool }
import ./rules/scenes { Scene }
import ./rules/timing { ticks_per_second }
import ./snapshot { Snapshot }

// A frame ticks no more than this many cells, so that a park that's all cave runs slowly and the
// page stays responsive.
const cells_per_frame = 4500
const most_ticks_per_frame = 20

// A park that can take the place of this one.
pub type Opening = scene(Scene) | link(Rock) | shelved(title: Text, snapshot: Snapshot)

// Each park numbers its own vents, so an id alone could pick out one in a park that has opened
// since.
pub data VentKey { parks_opened: Int, id: Int }

pub type Gesture = pick_up(Tool) | press(Spot) | move(Spot) | lift | withdraw | undo

pub table Pace | rate: F64 {
  paused       | 0.0
  normal       | 1.0
  fast         | 4.0
}

// `owed_ticks` is time that has passed and hasn't been simulated yet, and `head_start` is the ticks
// that are left of a scene's opening time-lapse.
pub type World {
  pub readonly park: Park,
  pub readonly hand: Hand = Hand(),
  pub readonly plumes: Plumes = Plumes(),
  pub readonly motes: Motes = Motes(),
  pub readonly onlookers: Onlookers = Onlookers(),
  pub readonly seconds: F64 = 0.0,
  pub readonly parks_opened: Int = 0,
  owed_ticks: F64 = 0.0,
  head_start: Int,
}

pub fn World.new(scene: Scene) -> World {
  World { park: Park(scene.rock()), head_start: scene.head_start * ticks_per_second }
}

pub fn World.snapshot(self, pace: Pace) -> Snapshot {
  Snapshot {
    park: @park,
    strokes: @hand.strokes,
    has_carved: @hand.has_carved,
    owed_ticks: @owed_ticks,
    head_start: @head_start,
    is_paused: pace == :paused,
  }
}

pub fn World.resume(take snapshot: Snapshot) -> World {
  Snapshot { park, strokes, has_carved, owed_ticks, head_start, .. } = take snapshot
  World { park, hand: Hand(strokes: strokes, has_carved: has_carved), owed_ticks, head_start }
}

// Returns true if that finished a stroke or undid one.
pub fn World.perform(edit self, gesture: Gesture) -> ignorable Bool {
  was_carving = @hand.is_carving()
  match gesture {
    :pick_up(tool) => {
      @hand.tool = tool
      false
    }
    :move(spot) => {
      @hand.move(spot, edit @park)
      false
    }
    :press(spot) => {
      @hand.press(spot, edit @park)
      was_carving
    }
    :lift => {
      @hand.lift()
      was_carving
    }
    :withdraw => {
      @hand.withdraw()
      was_carving
    }
    :undo => {
      could_undo = @hand.can_undo()
      @hand.undo(edit @park)
      could_undo
    }
  }
}

pub fn World.has_vent(self, key: VentKey) -> Bool {
  key.parks_opened == @parks_opened and @park.vents.all.any(vent => vent.id == key.id)
}

// Returns true if that changed the vent's words.
pub fn World.give_words(edit self, vent: VentKey, words: Str) -> Bool {
  @has_vent(vent) and @hand.give_words(vent.id, words, edit @park)
}

// This discards any carving, so the page only calls it through starting_over.stet.
pub fn World.open(edit self, opening: Opening) {
  (tool, parks_opened) = (@hand.tool, @parks_opened)
  self = match opening {
    :scene(scene) => World(scene)
    :link(rock) => World { park: Park(rock), head_start: 0 }
    :shelved(_, snapshot) => World.resume(snapshot)
  }

  (@hand.tool, @parks_opened) = (tool, parks_opened + 1)
}

// Moves the world on by one frame.
pub fn World.advance(edit self, frame_seconds: F64, pace: Pace) {
  if pace == :paused { return }
  seconds = frame_seconds * pace.rate
  for _ in 0..@take_ticks(seconds) { @park.tick() }
  @seconds += seconds
  @animate(F32(seconds))
}

// Moves the things that are only seen, none of which can affect the park.
fn World.animate(edit self, seconds: F32) {
  time = F32(@seconds)
  @motes.drift(@park.ground, seconds)
  @onlookers.stroll(@park.vents.all, seconds)
  @plumes.drift(time, seconds)
  for vent in @park.vents.all { @plumes.feed(vent, @park.terraces, time, seconds) }
}

fn World.take_ticks(edit self, seconds: F64) -> Int {
  affordable = (cells_per_frame / max(@park.ground.hollows.size, 1)).clamp(1, most_ticks_per_frame)
  if @head_start > 0 {
    ticks = min(@head_start, affordable)
    @head_start -= ticks
    return ticks
  }

  @owed_ticks += seconds * F64(ticks_per_second)
  due = @owed_ticks.floor()
  @owed_ticks -= due
  min(due.to_int_clamped(), affordable)
}
