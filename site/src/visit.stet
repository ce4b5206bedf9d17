// The page's state. The world itself lives in the `play` task, since it changes on every frame. The
// views send it requests, and read what it publishes here.
import browser
import gpu
import graphics
import router
import shading { vec2 }
import widgets/toasts
import ./draw/camera
import ./draw/picture
import ./hand { spot_at }
import ./keeping
import ./report { Lane, Reading }
import ./rules/rock { Spot, Tool }
import ./sharing
import ./shelving
import ./snapshot { Snapshot }
import ./starting_over { Proposal }
import ./world { Gesture, Pace, VentKey, World }

// Every pixel runs a long shader, so a very dense screen is drawn a little softer.
const most_pixels = 2_400_000

const trace_milliseconds = 100.0
const keep_milliseconds = 5000.0

// These are granted in order, before the next frame or errand.
pub type Request = gesture(Gesture) | give_words(vent: VentKey, words: Text) | open(Proposal)

// Something to do with the world that can't wait for a frame, since a hidden tab gets none, and a
// browser copies only just after a click.
type Errand = keep | share | save(title: Text)

pub var has_gpu: Bool? = none
pub var tool = Tool.throat
pub var pace = Pace.normal
pub var can_undo = false
pub var lanes: List<Lane> = []
pub var reading: Reading? = none
pub var shown = camera.fit(2, camera.middle)

// The column that a narrow window is centered on. It begins at the first scene's geyser.
pub var focus = 50

// The world's count, as of when `lanes` was published.
var parks_opened = 0

var screen: HTMLCanvasElement? = none
var requests: List<Request> = []
var errands: List<Errand> = []

// The pointer that's carving. Any other is ignored, or a second finger would cut a line to the
// first.
var carver: Int? = none

pub fn request(wanted: Request) { @requests.push(wanted) }

pub fn show_on(canvas: HTMLCanvasElement) { @screen = canvas }

pub fn pick_up(chosen: Tool) {
  @tool = chosen
  request(:gesture(:pick_up(chosen)))
}

pub fn walk_to(column: Int) { @focus = column }
pub fn undo() { request(:gesture(:undo)) }
pub fn share() { @errands.push(:share) }
pub fn save(title: Str) { @errands.push(:save(title)) }

pub fn key_of(lane: Lane) -> VentKey { VentKey { parks_opened: @parks_opened, id: lane.id } }
pub fn give_words(vent: VentKey, words: Str) { request(:give_words(vent, words)) }

task follow_link {
  restart on router.fragment()

  if sharing.linked_rock() is some(rock) { starting_over.propose(:link(rock)) }
}

pub fn toggle(chosen: Pace) {
  @pace = if @pace == chosen { :normal } else { chosen }
  @errands.push(:keep)
}

pub fn press(event: PointerEvent) {
  if event.button != 0 or is_bystander(event) { return }
  @carver = event.id
  request(:gesture(:press(spot_under(event))))
}

pub fn move(event: PointerEvent) {
  if not is_bystander(event) { request(:gesture(:move(spot_under(event)))) }
}

pub fn lift(event: PointerEvent, has_left: Bool) {
  if is_bystander(event) { return }
  @carver = none
  request(:gesture(if has_left { :withdraw } else { :lift }))
}

fn is_bystander(event: PointerEvent) -> Bool { @carver is some(id) and id != event.id }

fn spot_under(event: PointerEvent) -> Spot {
  size = vec2(F32(max(event.width, 1.0)), F32(max(event.height, 1.0)))
  spot_at(@shown.top_left + vec2(F32(event.x), F32(event.y)) / size * @shown.size)
}

// A browser may take its GPU away, as after a long sleep, and then have none for a while. Nothing
// is kept on the GPU between frames, so the park carries on.
task find_gpu {
  loop {
    @has_gpu = await gpu.start()
    if @has_gpu == true {
      await gpu.lost()
      @has_gpu = none
    }

    await sleep(2s)
  }
}

task keep_when_hidden {
  loop {
    await Window.wait_for(["visibilitychange", "pagehide"])
    @errands.push(:keep)
  }
}

task play {
  var world = first_world()
  var last_frame = await next_frame(edit world)
  var last_traced = last_frame - trace_milliseconds, last_kept = last_frame
  loop {
    now = await next_frame(edit world)

    // A hidden tab gets no frames, so the gap is limited.
    world.advance(min(now - last_frame, 100.0) / 1000.0, @pace)
    last_frame = now
    publish(world)
    if now - last_traced >= trace_milliseconds {
      publish_vents(world)
      last_traced = now
    }

    if @has_gpu == true and @screen is some(canvas) { draw(world, canvas) }
    if @pace != :paused and now - last_kept >= keep_milliseconds {
      keep(world)
      last_kept = now
    }
  }
}

fn first_world() -> World {
  snapshot = keeping.arrive() else return World(:neighbors)
  go_on_from(snapshot)
  World.resume(snapshot)
}

// Its vents replace those that are shown, so that none of their names is announced as a discovery.
pub fn go_on_from(snapshot: Snapshot) {
  if snapshot.is_paused { @pace = :paused } else if @pace == :paused { @pace = :normal }
  @lanes = report.lanes(snapshot.park.vents.all)
}

// Waits for a frame, and gives its time. By then the world has seen to all that was asked of it.
fn next_frame(edit world: World) -> F64 {
  loop {
    frame: F64? = await race(
      () => some(await Window.next_frame()),
      () => {
        await until not @errands.is_empty()
        none
      },
    )
    grant_requests(edit world)
    for errand in replace(edit @errands, []) {
      match errand {
        :keep => keep(world)
        :share => sharing.share(world.park.ground.rock)
        :save(title) => shelving.save(title, world.snapshot(@pace))
      }
    }

    if frame is some(now) { return now }
  }
}

fn grant_requests(edit world: World) {
  var has_acted = false
  for wanted in replace(edit @requests, []) {
    if grant(wanted, edit world) { has_acted = true }
  }

  if not has_acted { return }
  keep(world, has_acted: true)
  publish_vents(world)
}

// Returns true if that finished a stroke, undid one, changed a vent's words or opened a park.
fn grant(wanted: Request, edit world: World) -> Bool {
  match wanted {
    :gesture(gesture) => world.perform(gesture)
    :give_words(vent, words) => {
      if not world.has_vent(vent) {
        toasts.show("That vent has gone, so nothing was named.", kind: :warning)
      }

      world.give_words(vent, words)
    }
    :open(proposal) => starting_over.grant(proposal, edit world)
  }
}

fn keep(world: World, has_acted: Bool = false) {
  if has_acted or world.hand.is_carving() { keeping.take_over() }
  keeping.keep(world.snapshot(@pace))
}

fn publish(world: World) {
  @can_undo = world.hand.can_undo()
  @reading = if world.hand.spot is some(spot) {
    report.reading(world.park.ground, spot)
  } else {
    none
  }
}

// A discovery is only announced once the visitor has had a hand in the park.
fn publish_vents(world: World) {
  latest = report.lanes(world.park.vents.all)
  if world.hand.can_undo() and report.discovery(@lanes, latest) is some(news) { toasts.show(news) }
  (@lanes, @parks_opened) = (latest, world.parks_opened)
}

fn draw(world: World, canvas: HTMLCanvasElement) {
  graphics.resize_to_display(canvas, most_pixels: most_pixels)
  if canvas.width == 0 or canvas.height == 0 { return }
  @shown = camera.fit(F32(canvas.width) / F32(canvas.height), F32(@focus))
  picture.draw(canvas, @shown, world)
}
