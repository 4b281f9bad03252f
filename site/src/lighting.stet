// The darkroom's lamps. Everything is colored by these, which makes it look like one place.
import shading { Rgb, Vec2, exp, rgb, smoothstep, vec2 }
import ./layout { box_distance, picture_size, tray_center }

const safelight_at: Vec2 = vec2(95, 50)
const amber: Rgb = rgb(1.2, 0.67, 0.32)
const deep_red: Rgb = rgb(0.8, 0.1, 0.035)
const daylight: Rgb = rgb(1.0, 0.99, 0.97)

// Shadows fall this way, away from the safelight.
pub const shadow_direction: Vec2 = vec2(0.55, 0.83)

// How far up the enlarger, the room's white light and the film's false colors are, from 0.0 to 1.0.
// `pixel` is the width of one of the screen's pixels, in cells.
pub data Lighting { enlarger: F32, room: F32, dye: F32, pixel: F32 }

pub fn Lighting.at(self, place: Vec2) -> Rgb {
  nearness = exp(-(place - safelight_at).length_squared() / 75_000)
  safelight = deep_red.mix(amber, nearness) * (0.15 + nearness * 0.85)
  outside_beam = box_distance(place - tray_center, picture_size, 1)
  beam = smoothstep(0.6, -0.6, outside_beam) + exp(-max(outside_beam, 0) / 30) * 0.1
  safelight
    .mix(daylight * (0.45 + nearness * 0.6), @room)
    .mix(rgb(1.0, 1.08, 1.2), min(beam, 1) * @enlarger)
}

// The color of a highlight.
pub fn Lighting.glint(self) -> Rgb { rgb(1.5, 0.72, 0.3).mix(daylight, max(@room, @enlarger)) }

// How much of a pixel is inside a shape, given the signed distance to it.
pub fn Lighting.coverage(self, distance: F32) -> F32 {
  smoothstep(@pixel * 0.7, @pixel * -0.7, distance)
}
