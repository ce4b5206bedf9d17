// The traces along the bottom, with a lane for each vent.
import ../report { Lane, trace_height, trace_width }
import ../visit
import ../world { VentKey }
import ./words { WordsBox }

pub view Traces() {
  // The box isn't in its lane, so that it doesn't vanish from under a visitor who's typing.
  var chosen: (VentKey, Text)? = none

  <section class="traces" aria-label="The last two minutes at each vent" tabindex="0">
    if visit.lanes.is_empty() {
      <p class="muted">
        "No vents yet. Carve a passage that reaches the surface, and its rhythm will be traced here."
      </p>
    }
    for k, lane in visit.lanes {
      <Trace lane={lane} number={k + 1} on.choose={@chosen = (visit.key_of(lane), lane.words)}/>
    }
  </section>
  if @chosen is some((vent, words)) {
    <WordsBox vent={vent} given={words} on.close={@chosen = none}/>
  }
  <p class="axis muted">
    <span>"two minutes ago"</span>
    <span>
      <i class="water"></i>
      "water jet"
      <i class="steam"></i>
      "steam jet"
      <i class="heat"></i>
      "temperature"
    </span>
    <span>"now"</span>
  </p>
}

view Trace(lane: Lane, number: Int, on.choose) {
  <div class="lane kind-{lane.kind.name}">
    <b class="marker">"{number}"</b>
    <div>
      <button
        class="plain"
        aria-haspopup="dialog"
        data-tip="Give it your own words"
        on.click={on.choose()}
      >
        <strong>{lane.name}</strong>
      </button>
      <small>{lane.caption}</small>
    </div>
    <svg viewBox="0 0 {trace_width} {trace_height}" preserveAspectRatio="none" aria-hidden="true">
      <path class="water" d={lane.water_trace}/>
      <path class="steam" d={lane.steam_trace}/>
      <path class="heat" d={lane.heat_trace}/>
    </svg>
  </div>
}
