// How the tray tilts. A tilt points downhill, and is at most 1.0 long.
import shading { Vec2, sin, vec2 }
import ./layout { tray_center, tray_size }

// The tray dips toward the place where it's pressed.
pub fn pressed_at(place: Vec2) -> Vec2 { limited((place - tray_center) / (tray_size * 0.3)) }

// Rocks along both sides of the tray, each in time with the liquid's own slosh. It starts from
// level.
pub fn steady(seconds: F32) -> Vec2 {
  limited(vec2(sin(seconds * 1.35), sin(seconds * 1.75)) * 0.9)
}

fn limited(tilt: Vec2) -> Vec2 { tilt / max(tilt.length(), 1) }

expect pressed_at(tray_center) == Vec2.zero()
expect pressed_at(tray_center + vec2(0, 500)) == vec2(0, 1)
