// The outlines of leaves and keys. Each is a formula that fits in a circle of radius 1.0, with its
// stalk or handle to the left and its tip to the right.
import math { pi }
import shading { Vec2, cos, direction, exp, floor, fract, noise, sin, smoothstep, vec2 }
import ./layout { box_distance }

// What's at one point. `distance` is roughly how far away the outline is, and is negative inside.
// `line` is 1.0 on a vein or an engraved line, and 0.0 away from them.
pub data Figure { distance: F32, line: F32 = 0 }

fn Figure.join(self, other: Figure) -> Figure {
  if @distance < other.distance { self } else { other }
}

// A line along the x axis.
fn rod(at: Vec2, from: F32, to: F32, radius: F32) -> F32 {
  (at - vec2(at.x.clamp(from, to), 0)).length() - radius
}

fn stalk(at: Vec2, from: F32, to: F32) -> Figure {
  Figure { distance: rod(at, from, to, 0.013), line: 1 }
}

fn ring(at: Vec2, radius: F32, thickness: F32) -> F32 { (at.length() - radius).abs() - thickness }

// This is 1.0 where `phase` is a whole number, and falls to 0.0 within `width` of one.
fn stripes(phase: F32, width: F32) -> F32 { smoothstep(width, 0, (fract(phase + 0.5) - 0.5).abs()) }

// A pointed blade that starts at the origin. Its edge swells by `lobes` at the end of each side
// vein, and has two teeth between them.
data Blade { length: F32, width: F32, veins: F32, lobes: F32 = 0, teeth: F32 = 0, taper: F32 = 0.8 }

fn Blade.figure(self, at: Vec2) -> Figure {
  (along, across) = ((at.x / @length).clamp(0.001, 0.999), at.y.abs())
  phase = (at.x - across * 0.75) / @length * @veins + shading.sign(at.y) * 0.15
  ruffle = 1 + cos(phase * 2 * pi) * @lobes + (fract(phase * 2) - 0.5) * @teeth
  edge = sin(along.pow(@taper) * pi) * @width * ruffle
  Figure {
    distance: max((across - edge) * 0.7, max(-at.x, at.x - @length)),
    line: max(
      smoothstep(0.02 - along * 0.012, 0.002, across),
      stripes(phase, 0.012 * @veins / @length) * 0.8,
    ),
  }
}

pub fn beech(at: Vec2) -> Figure {
  blade = Blade { length: 1.66, width: 0.5, veins: 9, teeth: 0.09 }
  blade.figure(at + vec2(0.68, 0)).join(stalk(at, -0.97, -0.64))
}

pub fn oak(at: Vec2) -> Figure {
  blade = Blade { length: 1.76, width: 0.36, veins: 5, lobes: 0.36, taper: 1.35 }
  blade.figure(at + vec2(0.8, 0)).join(stalk(at, -0.97, -0.6))
}

// Seven blades fan out from one point, and the outer ones are shorter.
pub fn maple(at: Vec2) -> Figure {
  from_base = vec2(at.x + 0.25, at.y.abs())
  var figure = stalk(at, -0.95, -0.25)
  for k in 0..4 {
    length = 1.2 - F32(k * k) * 0.075
    blade = Blade { length, width: length * 0.165, veins: 7, teeth: 0.2, taper: 0.9 }
    figure = figure.join(blade.figure(from_base.rotate(direction(F32(k) * -0.68))))
  }

  figure
}

pub fn ginkgo(at: Vec2) -> Figure {
  from_base = at + vec2(0.2, 0)
  (reach, angle) = (from_base.length(), from_base.y.atan2(from_base.x + 0.0001))
  rim = 1.02 - angle * angle * 0.08 + cos(angle * 17) * 0.018 - exp(angle.abs() * -16) * 0.4
  sides = (angle.abs() - 0.35 - min(reach * 1.3, 0.55) - reach * 0.2) * reach
  fan = Figure { distance: max(reach - rim, sides), line: stripes(angle * 15, 0.35) * 0.55 }
  fan.join(stalk(at, -0.97, -0.14))
}

const leaflet_spacing: F32 = 0.1

// Leaflets lean toward the tip, in two rows. Only the nearest one has to be worked out.
pub fn fern(at: Vec2) -> Figure {
  lean = direction(1.2)
  stagger = if at.y > 0 { leaflet_spacing / 2 } else { 0 }
  start = at.x - at.y.abs() * lean.x / lean.y + at.y * at.y * -0.35 + stagger
  number = floor(start / leaflet_spacing + 0.5).clamp(-7, 9)
  length = 0.5 * sin(((number + 9) / 18.6).pow(0.6) * pi) + 0.02
  on_leaflet = vec2(at.y.abs() / lean.y, (start - number * leaflet_spacing) * lean.y)
  leaflet = Blade {
    length,
    width: min(0.036, length * 0.2),
    veins: length * 24,
    lobes: 0.33,
    taper: 0.5,
  }

  figure = leaflet.figure(on_leaflet)
  Figure { ..figure, line: smoothstep(0.008, 0, on_leaflet.y.abs()) }.join(Figure {
    distance: rod(at, -0.97, 0.93, 0.008 - at.x * 0.004),
    line: 1,
  })
}

pub fn old_key(at: Vec2) -> Figure {
  folded = vec2(at.x, at.y.abs())
  bow = min(ring(at + vec2(0.78, 0), 0.15, 0.04), ring(folded - vec2(-0.54, 0.18), 0.15, 0.04))
  collars = box_distance(vec2((at.x + 0.24).abs() - 0.05, at.y), vec2(0.06, 0.19), 0.03)
  plate = box_distance(at - vec2(0.7, 0.18), vec2(0.32, 0.36), 0.015)
  slot = box_distance(at - vec2(0.7, 0.3), vec2(0.07, 0.3), 0.01)
  ward = box_distance(vec2((at.x - 0.7).abs() - 0.16, at.y - 0.2), vec2(0.14, 0.06), 0.01)
  bit = max(plate, -min(slot, ward))
  Figure { distance: min(min(bow, collars), min(rod(at, -0.4, 0.92, 0.05), bit)) }
}

pub fn door_key(at: Vec2) -> Figure {
  from_head = at + vec2(0.52, 0)
  head = max(from_head.length() - 0.44, 0.1 - (at + vec2(0.74, 0)).length())
  cuts = (fract(at.x * 4.6) - 0.5).abs() * (0.08 + noise(vec2(at.x * 4, 0)) * 0.16)
  edge = 0.17 - cuts * smoothstep(0.08, 0.12, at.x)
  blade = max(max(at.y - edge, -0.14 - at.y), max(-0.3 - at.x, at.x + at.y.abs() - 0.97)) * 0.8
  shoulder = box_distance(at + vec2(0.08, 0), vec2(0.22, 0.44), 0.03)
  groove = smoothstep(0.035, 0.015, rod(at + vec2(0, 0.04), 0.06, 1, 0))
  Figure {
    distance: min(head, min(blade, shoulder)),
    line: max(groove, smoothstep(0.02, 0.005, ring(from_head, 0.36, 0))),
  }
}
