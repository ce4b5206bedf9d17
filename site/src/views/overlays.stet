// The words that lie over the picture: a sign at each vent, and the gauge at the pointer.
import shading { Vec2, vec2 }
import ../visit

// A sign with fewer meters than this beside it shows only its number.
const room_for_a_name = 14

// A place in the park, as percentages of the way across and down the picture.
fn percent_of(x: Int, y: Int) -> Vec2 {
  (vec2(F32(x), F32(y)) - visit.shown.top_left) / visit.shown.size * 100
}

pub view Signs() {
  for k, lane in visit.lanes {
    at = percent_of(lane.right, 1)
    room = percent_of(lane.right + lane.room, 1).x - at.x
    <p
      class="sign kind-{lane.kind.name}"
      class.worded={not lane.words.is_empty()}
      style.--across="{F64(at.x)}%"
      style.--room="{F64(room)}%"
      style.top="{F64(at.y)}%"
    >
      <b class="marker">"{k + 1}"</b>
      if lane.room >= room_for_a_name { <span>{lane.name}</span> }
    </p>
  }
}

pub view Gauge() {
  reading = visit.reading else return
  at = percent_of(reading.spot.column, reading.spot.row)

  <p class="gauge" class.flipped={at.x > 50} style.--across="{F64(at.x)}%" style.top="{F64(at.y)}%">
    <strong>{reading.headline}</strong>
    <small>{reading.detail}</small>
  </p>
}
