// Which part of the park the window shows.
import shading { Camera2d, vec2 }
import ../rules/grid { columns, rows }

const sky_meters: F32 = 29
const margin: F32 = 1.5

// Fits the whole grid and its sky into a window. `aspect` is the window's width over its height.
pub fn fit(aspect: F32) -> Camera2d {
  bottom = F32(rows) + margin
  width = max((bottom + sky_meters) * aspect, F32(columns) + 2 * margin)
  size = vec2(width, width / aspect)
  Camera2d { top_left: vec2((F32(columns) - width) / 2, bottom - size.y), size }
}
