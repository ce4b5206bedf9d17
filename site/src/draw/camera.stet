// Which part of the park the window shows.
import shading { Camera2d, clamp, vec2 }
import ../rules/grid { columns, rows }

const margin: F32 = 1.5
const bottom = F32(rows) + margin
const whole_width = F32(columns) + 2 * margin
pub const middle = F32(columns) / 2

const least_height = bottom + 29
const most_height = bottom + 50

// `aspect` is the window's width over its height. A window that's too narrow to show the whole grid
// at a useful size shows the part around `focus`.
pub fn fit(aspect: F32, focus: F32) -> Camera2d {
  fits = whole_width / aspect <= most_height
  height = if fits { max(whole_width / aspect, least_height) } else { most_height }
  size = vec2(height * aspect, height)
  slack = max(whole_width - size.x, 0) / 2
  center = clamp(focus, middle - slack, middle + slack)
  Camera2d { top_left: vec2(center - size.x / 2, bottom - height), size }
}

// The window may be against one end of the basin, with all of that margin showing.
pub fn is_cropped(camera: Camera2d) -> Bool { camera.size.x < F32(columns) + margin }

expect fit(4, 0) == Camera2d { top_left: vec2(-67, -29), size: vec2(266, 66.5) }
expect fit(0.5, 0).top_left.x == -1.5
expect is_cropped(fit(1, 0)) and not is_cropped(fit(1.6, 0))

type Hundredths = Int where 20 <= it <= 400

test "a window with no slider shows every column" (aspect: Hundredths, focus: grid.Column) {
  camera = fit(F32(aspect) / 100, F32(focus))
  (left, right) = (camera.top_left.x, camera.top_left.x + camera.size.x)
  expect is_cropped(camera) or (left <= 0 and right >= F32(columns))
}

expect is_cropped(fit(1.51, 50))
