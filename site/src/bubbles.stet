// Bubbles, which are churned up by pouring and show which way the liquid is going. They're only for
// the eye.
import gpu
import math { tau }
import shading { Quad, Rgba, Vec2, direction, exp, random, smoothstep, vec2 }
import ./basin { Basin, rounds_per_step }
import ./currents { depth_at }
import ./layout { tray_size }
import ./lighting { Lighting, shadow_direction }

const count = 240

// A bubble bursts when its `life`, which is in steps, runs out.
pub data Bubble { at: Vec2 = Vec2.zero(), radius: F32 = 0, life: F32 = 0 }

pub fn none_yet() -> gpu.Buffer<Bubble> { gpu.Buffer.filled(count, Bubble {}) }

// Makes one bubble near a place, in place of an old one.
pub fn churn(edit bubbles: gpu.Buffer<Bubble>, place: Vec2, step: Size) {
  (slot, seed) = (step % count, step % 100_000 * 4)
  made = Bubble {
    at: place + direction(random(seed) * tau) * (2 + random(seed + 1) * 9),
    radius: 0.6 + random(seed + 2).powi(4) * 1.5,
    life: 90 + random(seed + 3).powi(3) * 1800,
  }

  bubbles.each((k, edit bubble) => if k == slot { bubble = made })
}

pub fn drift(edit bubbles: gpu.Buffer<Bubble>, basin: Basin) {
  bubbles.each((_, edit bubble) => {
    velocity = basin.currents.velocities.sample(bubble.at / tray_size, (a, b, t) => a.mix(b, t))
    bubble.at = (bubble.at + velocity * rounds_per_step).max(vec2(3, 3)).min(tray_size - 3)
    (x, y) = (bubble.at.x.to_int_clamped(0, 16384), bubble.at.y.to_int_clamped(0, 16384))
    is_afloat = depth_at(basin.tray.grid, x, y) > 0.02
    bubble.life = if is_afloat { max(bubble.life - 1, 0) } else { 0 }
  })
}

pub fn Bubble.quad(self, seen_at: Vec2) -> Quad {
  Quad.square(seen_at, if @life > 0 { @radius * 1.5 } else { 0 })
}

// A thin bright ring with a glint in it, as a premultiplied color. `uv` is a point of its quad.
pub fn Bubble.color_at(self, uv: Vec2, lighting: Lighting) -> Rgba {
  at = (uv - 0.5) * 3
  ring = exp((at.length() - 1).powi(2) * -22)
  glint = exp((at + shadow_direction * 0.5).length_squared() * -14)
  shine = ring * (0.16 + at.dot(shadow_direction).abs() * 0.2) + glint * 0.7
  (lighting.glint() * shine).with_alpha(ring * 0.6) * smoothstep(0, 8, @life)
}
