// The glass jug or dropper, seen from above as it pours.
import shading { Quad, Rgb, Rgba, Vec2, black, direction, exp, fract, rgb, sin, smoothstep, vec2 }
import ./layout { box_distance }
import ./lighting { Lighting, shadow_direction }
import ./pouring { Pouring, Spout }

// From where its stream lands, the jug lies this way.
const away: Vec2 = vec2(0.8, -0.6)

// `presence` rises to 1.0 while it pours, and falls back to 0.0 as it's taken away.
pub data Jug { at: Vec2 = Vec2.zero(), spout: Spout = :jug, presence: F32 = 0 }

pub fn Jug.follow(edit self, pouring: Pouring?) {
  if pouring is some(now) and now.spout is not :brush {
    (@at, @spout) = (now.at, now.spout)
    @presence = min(@presence + 0.12, 1)
  } else {
    @presence = max(@presence - 0.05, 0)
  }
}

pub fn Jug.quad(self) -> Quad { Quad.square(@at + away * 50, 72) }

// The jug over its shadow, as a premultiplied color.
pub fn Jug.color_at(self, place: Vec2, time: F32, lighting: Lighting) -> Rgba {
  at = @local(place)
  contents = if @spout.chemical is :developer { rgb(0.55, 0.36, 0.1) } else { rgb(0.3, 0.62, 0.8) }
  light = lighting.at(place).opaque()
  if @spout is :dropper {
    return dropper_at(at, contents, lighting) * light * @presence
  }

  shadow = black.with_alpha(smoothstep(7, -5, outline(@local(place - shadow_direction * 17))) * 0.3)
  glass = glass_at(at, contents, time, lighting) * lighting.coverage(outline(at))
  stream = stream_at(at, contents, time, lighting) * smoothstep(0.8, 1, @presence)
  layer(stream * light, layer(glass * light, shadow)) * @presence
}

// x runs from where the stream lands to the jug's base, and y across the jug.
fn Jug.local(self, place: Vec2) -> Vec2 {
  (place - @at).rotate(vec2(away.x, -away.y)) - vec2((1 - @presence) * 20, 0)
}

// One premultiplied color over another.
pub fn layer(top: Rgba, under: Rgba) -> Rgba { top + under * (1 - top.a) }

// The mouth is an oval that's drawn out to a spout.
fn mouth(at: Vec2) -> F32 {
  spout = exp(at.y * at.y * -0.07) * smoothstep(30, 22, at.x) * 5
  (vec2((at.x - 30 + spout) * 1.7, at.y).length() - 17) * 0.7
}

fn outline(at: Vec2) -> F32 {
  body = box_distance(vec2(at.x - 48 + at.y * at.y * 0.022, at.y), vec2(44, 33.5), 3)
  min(mouth(at), max(body, 30 - at.x))
}

fn glass_at(at: Vec2, contents: Rgb, time: F32, lighting: Lighting) -> Rgba {
  // The liquid lies along the low side of the jug, and narrows toward the spout.
  pool = at.y.abs() - min((at.x - 13) * 0.62 + sin(at.x * 0.3 + time * 7) * 0.4, 14.5)
  liquid = contents.opaque() * (lighting.coverage(max(pool, outline(at) + 1.6)) * 0.75)

  edges = exp(min(mouth(at).abs(), -outline(at)).powi(2) * -1.1)
  shine = exp((at.y + 9.5).powi(2) * -0.25) * smoothstep(36, 44, at.x) * smoothstep(67, 58, at.x)
  marks = smoothstep(0.12, 0.04, (fract((at.x + at.y * at.y * 0.022) / 5) - 0.5).abs())
    * lighting.coverage(box_distance(at - vec2(54, 5), vec2(24, 8), 0))
  glass = rgb(1.1, 1.15, 1.3).opaque() * min(0.16 + edges * 0.65 + shine * 0.55 + marks * 0.6, 1)
  layer(glass, liquid)
}

fn stream_at(at: Vec2, contents: Rgb, time: F32, lighting: Lighting) -> Rgba {
  twist = sin(at.x * 0.7 + time * 26)
  width = 1.7 + twist * 0.25 + smoothstep(6, 0, at.x) * 1.2
  across = at.y + sin(at.x * 0.3 + time * 13) * 0.4
  cover =
    lighting.coverage(across.abs() - width) * smoothstep(-2, 3, at.x) * smoothstep(20, 15, at.x)
  (contents + exp((across + 0.5).powi(2) * -3) * (0.8 + twist * 0.3)).opaque() * (cover * 0.8)
}

// A glass tube that narrows to its tip, with a rubber bulb at the far end.
fn dropper_at(at: Vec2, contents: Rgb, lighting: Lighting) -> Rgba {
  tube = max(at.y.abs() - 0.8 - smoothstep(3, 16, at.x) * 1.9, (at.x - 24).abs() - 22)
  bulb = box_distance(at - vec2(54, 0), vec2(24, 8 + smoothstep(46, 56, at.x) * 3), 4)
  shine = exp((at.y + 1.2).powi(2) * -2)
  glass = (contents + shine * 0.8).opaque() * (lighting.coverage(tube) * 0.8)
  rubber = (rgb(0.03, 0.03, 0.04) + shine * 0.12).opaque() * lighting.coverage(bulb)
  layer(rubber, glass)
}
