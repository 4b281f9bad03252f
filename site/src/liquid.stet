// How the liquid looks. Its cells are first copied to small textures, which a shader reads
// smoothly.
import graphics { Frame, Grid, Texture }
import shading { Rgb, Rgba, Vec2, noise, rgb, rgba, sin, smoothstep, transparent, vec2 }
import ./basin { Basin }
import ./cell { Cell }
import ./currents { depth_at }
import ./layout { box_distance, center_of_cell, columns, rows, tray_size }
import ./lighting { Lighting }

// `bulge` is positive on a crest and negative in a trough.
pub data Surface { depth: F32, slope: Vec2, bulge: F32 }

pub fn render_surface(edit frame: Frame, basin: Basin, time: F32) -> Texture {
  depths = smooth_depths(basin.tray.grid)
  frame.render_to_texture(columns, rows, transparent, (edit pass) => {
    pass.fill_with_alpha(:replace, pixel => {
      surface_texel(depths, basin.currents.velocities, pixel.column(), pixel.row(), time)
    })
  })
}

// Depths jitter from cell to cell, most of all where stop bath flows fast, and that would look like
// a mesh. Calming the liquid itself would change the prints, so it's only smoothed for the eye.
fn smooth_depths(cells: Grid<Cell>) -> Grid<F32> {
  var across = Grid.filled(cells.width, cells.height, F32(0))
  across.update((x, y, edit depth) => { depth = blur(offset => depth_at(cells, x + offset, y)) })
  var smooth = Grid.filled(cells.width, cells.height, F32(0))
  smooth.update((x, y, edit depth) => { depth = blur(offset => across.at(x, y + offset)) })
  smooth
}

// These weights cancel a ripple that's two cells long, and leave most of one that's twenty.
const bell: [F32; 9] = [1, 8, 28, 56, 70, 56, 28, 8, 1]

inline fn blur(value_at: fn(Int) -> F32) -> F32 {
  var sum: F32 = 0
  for k in 0..9 { sum += value_at(k - 4) * bell[k] }
  sum / 256
}

fn surface_texel(depths: Grid<F32>, velocities: Grid<Vec2>, x: Int, y: Int, time: F32) -> Rgba {
  depth = depths.at(x, y)
  choppiness = smoothstep(0.01, 0.16, velocities.at(x, y).length()) * min(depth, 1) * 0.026
  here = height_at(depths, x, y, choppiness, time)
  left = height_at(depths, x - 2, y, choppiness, time)
  right = height_at(depths, x + 2, y, choppiness, time)
  above = height_at(depths, x, y - 2, choppiness, time)
  below = height_at(depths, x, y + 2, choppiness, time)
  around = (left + right + above + below) / 4

  // The mound under a jug is far too steep to draw as it is.
  relief = 1 / max(depth, 1).powi(2)
  slope = vec2(right - left, below - above) / 4 * relief
  rgba(here, slope.x, slope.y, (here - around) * relief)
}

fn height_at(depths: Grid<F32>, x: Int, y: Int, choppiness: F32, time: F32) -> F32 {
  depths.at(x, y) + ripples(center_of_cell(x, y), time) * choppiness
}

// Moving liquid is ruffled by ripples that are too small to simulate. They're only for the eye.
fn ripples(place: Vec2, time: F32) -> F32 {
  bent = place + vec2(sin(place.y * 0.071 + time * 1.3), sin(place.x * 0.057 - time)) * 9
  sin(bent.dot(vec2(0.21, 0.09)) - time * 5.1)
    + sin(bent.dot(vec2(-0.13, 0.24)) - time * 5.9) * 0.8
    + sin(bent.dot(vec2(-0.27, -0.25)) - time * 7.3) * 0.4
}

pub fn surface_at(texture: Texture, place: Vec2) -> Surface {
  texel = texture.sample(place / tray_size)
  Surface { depth: texel.r, slope: texel.gb(), bulge: texel.a }
}

pub fn Surface.wetness(self) -> F32 { smoothstep(0.004, 0.07, @depth) }

// How far the liquid seems to shift what's under it.
pub fn Surface.refraction(self) -> Vec2 { @slope * (55 / (1 + @slope.length() * 12)) }

// How a lit color on the tray's floor looks from above the liquid.
pub fn Surface.over(self, floor: Rgb, place: Vec2, lighting: Lighting) -> Rgb {
  tint = rgb(0.98, 0.96, 0.9).mix(rgb(0.72, 0.64, 0.44), min(@depth * 0.4, 1))

  // A crest is a lens, which gathers light on the floor below it.
  caustic = 1 + soften(@bulge * 130) * 0.3
  shading = 1 + soften(@slope.dot(vec2(8, 12))) * 0.35
  floor * tint * (caustic * shading) + lighting.glint() * @reflection(place)
}

// Level liquid mirrors the safelight in one corner, where it doesn't hide the print. A slope
// anywhere else can catch it too.
fn Surface.reflection(self, place: Vec2) -> F32 {
  mirrored = (place - vec2(30, 7)) * 0.5 - @slope * 1500
  from_lamp = box_distance(vec2(mirrored.x.abs() - 6, mirrored.y), vec2(10.5, 6), 1.5)
  lamp = smoothstep(0.7, -0.7, from_lamp) * 0.2 + 0.04 / (1 + max(from_lamp, 0) * 0.1).powi(2)

  // The ceiling is dimly lit too, and ripples that face it shine.
  sheen = smoothstep(0.007, 0.001, (@slope - vec2(0.008, 0.011)).length()).powi(2) * 0.1
  lamp + sheen + min(@slope.length_squared() * 14, 0.06)
}

// Leaves a small number as it is, and keeps a large one between -1.0 and 1.0.
fn soften(x: F32) -> F32 { x / (1 + x * x).sqrt() }
