// Where things are. Places are measured in cells from the tray's top left corner, with y running
// down.
import shading { Vec2, vec2 }

pub const columns = 288
pub const rows = 216

pub const tray_size: Vec2 = vec2(288, 216)
pub const tray_center: Vec2 = tray_size / 2

pub const paper_size: Vec2 = vec2(240, 176)
pub const paper_corner: Vec2 = tray_center - paper_size / 2

pub fn center_of_cell(x: Int, y: Int) -> Vec2 { vec2(F32(x), F32(y)) + 0.5 }
