// A wide, soft brush: how it follows the hand, what its bristles stir, and how it looks.
import shading { Quad, Rgb, Rgba, Vec2, black, exp, mix, noise, rgb, sin, smoothstep, vec2 }
import ./layout { box_distance, paper_size, tray_center }
import ./lighting { Lighting, shadow_direction }

const half_width: F32 = 17
const bristle_length: F32 = 22

// `at` is where the bristles touch, `velocity` is in cells a step, and the handle leads the way
// along `heading`. `pressure` goes to 1.0 when it's put down, and `presence` when it's picked up.
pub data Brush {
  at: Vec2 = tray_center,
  velocity: Vec2 = Vec2.zero(),
  heading: Vec2 = vec2(0.8, 0.6),
  is_touching: Bool = false,
  pressure: F32 = 0,
  presence: F32 = 0,
}

pub fn Brush.follow(edit self, goal: Vec2, is_held: Bool, is_down: Bool) {
  was_touching = replace(edit @is_touching, is_held and is_down)
  if was_touching and @is_touching {
    @velocity = (goal - @at) * 0.25
    @at += @velocity
    @turn_toward(@velocity)
  } else {
    // In the air it keeps up with the hand, so a finger can put it down anywhere without a smear.
    (@at, @velocity) = (goal, Vec2.zero())
  }

  @pressure = mix(@pressure, if @is_touching { 1 } else { 0 }, 0.35)
  @presence = mix(@presence, if is_held { 1 } else { 0 }, 0.2)
}

// It can be pushed as well as pulled, so going to and fro doesn't spin it around.
fn Brush.turn_toward(edit self, motion: Vec2) {
  forward = if motion.dot(@heading) < 0 { motion * -1 } else { motion }
  @heading = (@heading + forward * 0.14).normalize_or_zero()
}

pub fn Brush.reaches_paper(self) -> Bool {
  box_distance(@at - tray_center, paper_size, 0) < half_width
}

// x runs along the handle, and y across the bristles.
fn Brush.local(self, place: Vec2) -> Vec2 { (place - @at).rotate(vec2(@heading.x, -@heading.y)) }

// How firmly it touches a place, from 0.0 to 1.0. A fast stroke reaches back to the last step's.
pub fn Brush.contact(self, place: Vec2) -> F32 {
  if not @is_touching { return 0 }
  at = @local(place + @velocity / 2)
  beyond = box_distance(at, vec2(9 + @velocity.length(), half_width * 2), 3)
  smoothstep(1.5, -1.5, beyond) * @pressure
}

// The share of a place's film that it sweeps away in one step. Bristles clump, which makes streaks.
pub fn Brush.scrubbing(self, place: Vec2) -> F32 {
  if not @is_touching { return 0 }
  across = @local(place).y
  clumps = noise(vec2(across * 0.55, 3)) * 0.75 + noise(vec2(across * 0.2, 9)) * 0.25
  @contact(place) * smoothstep(0.3, 0.8, clumps) * min(@velocity.length() / 3, 1)
}

// ## Drawing

pub fn Brush.quad(self) -> Quad { Quad.square(@at + @heading * 42, 72) }

// The brush over its shadow, as a premultiplied color.
pub fn Brush.color_at(self, place: Vec2, lighting: Lighting) -> Rgba {
  at = @local(place)
  height = 1.5 + (1 - @pressure) * 5 + max(at.x, 0) * 0.12
  shadow =
    smoothstep(height * 0.5, height * -0.5, @outline(@local(place - shadow_direction * height)))
  surface = if at.x < bristle_length - 6 { bristles(at) } else { handle(at) }
  black.with_alpha(shadow * 0.45)
      .mix((surface * lighting.at(place)).opaque(), lighting.coverage(@outline(at)))
    * @presence
}

fn Brush.outline(self, at: Vec2) -> F32 {
  splay = smoothstep(bristle_length - 6, -6, at.x) * (@pressure * 2.5 - 1)
  neck = smoothstep(28, 50, at.x) * (half_width - 4.5) - smoothstep(55, 90, at.x) * 1.5
  tips = -8 + noise(vec2(at.y * 1.8, 0)) * 4 + at.y * at.y * 0.006
  body = max(at.y.abs() - (half_width - 1.5 + splay - neck), tips - at.x)
  end = (at - vec2(min(at.x, 90), 0)).length() - (if at.x > 90 { 4.5 } else { half_width * 2 })
  max(max(body, end), 1.6 - (at - vec2(88, 0)).length())
}

fn bristles(at: Vec2) -> Rgb {
  strands = noise(vec2(at.x * 0.06, at.y * 2.4)) * 0.6 + noise(vec2(at.x * 0.1, at.y * 0.7)) * 0.4
  rgb(0.16, 0.1, 0.05).mix(rgb(0.85, 0.8, 0.68), smoothstep(-9, 12, at.x)) * (0.45 + strands * 0.7)
}

// The bristles are sewn into a wooden handle with copper wire.
fn handle(at: Vec2) -> Rgb {
  grain = noise(vec2(at.x * 0.05, at.y * 1.1))
  wood = rgb(0.42, 0.26, 0.11) * (0.7 + grain * 0.45) * (1 - exp(bristle_length - 6 - at.x) * 0.6)
  stitch = exp((at.x - bristle_length).powi(2) * -2) * smoothstep(-0.4, 0.2, sin(at.y * 1.6))
  wood.mix(rgb(0.12, 0.03, 0.01), stitch)
}
