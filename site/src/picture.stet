// How the picture on the paper looks.
import graphics { Frame, Texture }
import shading { Rgb, Vec2, exp, noise, rgb, rgba, transparent }
import ./cell { full_exposure }
import ./layout { columns, rows, tray_size }
import ./sheet { Sheet }
import ./tray { Tray }

const paper_white: Rgb = rgb(0.9, 0.88, 0.84)

// Fine silver holds back blue a little more than red, which makes the grays warm.
const silver_density: Rgb = rgb(4.7, 4.9, 5.2)

// A texture of each cell's silver and its exposure.
pub fn render_silver(edit frame: Frame, tray: Tray) -> Texture {
  frame.render_to_texture(columns, rows, transparent, (edit pass) => {
    pass.fill_with_alpha(:replace, pixel => {
      cell = tray.grid.at(pixel.column(), pixel.row())
      rgba(F32(cell.silver) / full_exposure, F32(cell.exposure) / full_exposure, 0, 0)
    })
  })
}

// A cell's silver is shared among its specks in proportion to their light, so no speck is darker
// than its own exposure allows.
pub fn color_at(sheet: Sheet, silver: Texture, place: Vec2) -> Rgb {
  texel = silver.sample(place / tray_size)
  darkness = sheet.light_at(place) * min(texel.r / max(texel.g, 0.0001), 1)
  grain = 0.93 + noise(place * 2.6) * 0.14
  paper_white * (silver_density * (-darkness * (0.48 + darkness * 0.52) * grain)).map(exp)
}
