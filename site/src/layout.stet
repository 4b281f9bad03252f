// Where things are. Places are measured in cells from the tray's top left corner, with y running
// down.
import shading { Camera2d, Vec2, vec2 }

pub const columns = 288
pub const rows = 216

pub const tray_size: Vec2 = vec2(columns, rows)
pub const tray_center: Vec2 = tray_size / 2

pub const paper_columns = 240
pub const paper_rows = 176
pub const first_paper_column = (columns - paper_columns) / 2
pub const first_paper_row = (rows - paper_rows) / 2
pub const paper_size: Vec2 = vec2(paper_columns, paper_rows)
pub const paper_corner: Vec2 = vec2(first_paper_column, first_paper_row)

// The part of the paper that's inside its white border.
pub const picture_size: Vec2 = paper_size - 12

pub fn center_of_cell(x: Int, y: Int) -> Vec2 { vec2(F32(x), F32(y)) + 0.5 }

// The tray's sloping wall and its lip reach this far beyond its floor.
pub const rim_width: F32 = 14

// The page's stage has room for this many cells, around the tray's center.
pub const stage_size: Vec2 = tray_size + rim_width * 2 + 6

// The signed distance to a box with rounded corners, which is negative inside it.
pub fn box_distance(from_center: Vec2, size: Vec2, rounding: F32) -> F32 {
  beyond = from_center.abs() - size / 2 + rounding
  beyond.max(Vec2.zero()).length() + min(max(beyond.x, beyond.y), 0) - rounding
}

pub inline fn is_on_paper(x: Int, y: Int) -> Bool {
  first_paper_column <= x < first_paper_column + paper_columns
    and first_paper_row <= y < first_paper_row + paper_rows
}

// The distance to the nearest point of a line that has these two ends.
pub fn line_distance(place: Vec2, from: Vec2, to: Vec2) -> F32 {
  along = (place - from).dot(to - from) / max((to - from).length_squared(), 0.0001)
  (place - from.mix(to, along.clamp(0, 1))).length()
}

// Whether a line crosses the paper, or a margin around it. It misses only if it's wholly beyond one
// side, or the paper is wholly to one side of it.
pub fn passes_over_paper(from: Vec2, to: Vec2, margin: F32) -> Bool {
  (middle, along, half) = ((from + to) / 2 - tray_center, (to - from) / 2, paper_size / 2 + margin)
  middle.x.abs() <= half.x + along.x.abs()
    and middle.y.abs() <= half.y + along.y.abs()
    and middle.cross(along).abs() <= half.x * along.y.abs() + half.y * along.x.abs()
}

// A rectangle of the window, in the page's pixels.
pub data Area { corner: Vec2, size: Vec2 }

// The camera for a canvas of this size, such that the tray just fits in `stage`.
pub fn camera_for(canvas_size: Vec2, stage: Area) -> Camera2d {
  needed = stage_size / stage.size.max(vec2(1, 1))
  cells_per_pixel = max(needed.x, needed.y)
  Camera2d {
    top_left: tray_center - (stage.corner + stage.size / 2) * cells_per_pixel,
    size: canvas_size * cells_per_pixel,
  }
}
