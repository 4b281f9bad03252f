// The leaves and keys that lie on the paper: the light that they let through, and how they look.
import shading { Quad, Rgb, Rgba, Vec2, black, direction, noise, rgb, smoothstep, vec2 }
import ./figures { Figure }
import ./lighting { Lighting, shadow_direction }

// `girth` is about how wide it is for its length, and `clearness` how much light gets through it.
pub table Kind | radius: F32 | girth: F32 | clearness: F32 | color: Rgb {
  fern         | 78          | 0.34       | 0.16           | rgb(0.1, 0.36, 0.07)
  maple        | 44          | 0.7        | 0.32           | rgb(0.6, 0.06, 0.03)
  oak          | 36          | 0.45       | 0.28           | rgb(0.3, 0.3, 0.05)
  beech        | 31          | 0.5        | 0.38           | rgb(0.16, 0.42, 0.1)
  ginkgo       | 28          | 0.7        | 0.35           | rgb(0.62, 0.56, 0.06)
  old_key      | 32          | 0.32       | 0              | rgb(0.5, 0.34, 0.1)
  door_key     | 21          | 0.42       | 0              | rgb(0.4, 0.46, 0.56)
}

pub fn Kind.is_key(self) -> Bool { self is :old_key | :door_key }

// `heading` is 1.0 long, and points to the tip. A leaf curves to one side by `bend`.
pub data Thing { kind: Kind, at: Vec2, heading: Vec2, radius: F32, bend: F32 = 0 }

// A place on the paper, as a point of the thing's figure.
fn Thing.local(self, place: Vec2) -> Vec2 {
  turned = (place - @at).rotate(vec2(@heading.x, -@heading.y)) / @radius
  vec2(turned.x, turned.y + turned.x * turned.x * @bend)
}

// Its figure at a place, with the distance in cells.
pub fn Thing.figure(self, place: Vec2) -> Figure {
  figure = figure_of(@kind, @local(place))
  Figure { ..figure, distance: figure.distance * @radius }
}

fn figure_of(kind: Kind, at: Vec2) -> Figure {
  match kind {
    :fern => figures.fern(at)
    :maple => figures.maple(at)
    :oak => figures.oak(at)
    :beech => figures.beech(at)
    :ginkgo => figures.ginkgo(at)
    :old_key => figures.old_key(at)
    :door_key => figures.door_key(at)
  }
}

// How thin a leaf is at a place, from 0.0 to about 1.0. A net of small veins joins the large ones.
fn Thing.thinness(self, place: Vec2, figure: Figure) -> F32 {
  at = @local(place) * @radius
  net = smoothstep(0.09, 0, (noise(at * 0.75) - noise(at.rotate(vec2(0.6, 0.7)) + 40)).abs())
  (0.7 + noise(at * 0.12) * 0.45) * (1 - net * 0.3) * (1 - figure.line * 0.9)
}

// The share of the enlarger's light that reaches the paper past this thing.
pub fn Thing.transmission(self, place: Vec2) -> F32 {
  if (place - @at).length() > @radius * 1.15 { return 1 }
  figure = @figure(place)
  shading.mix(
    1,
    @kind.clearness * @thinness(place, figure),
    smoothstep(0.16, -0.16, figure.distance),
  )
}

// ## Drawing

pub fn Thing.quad(self) -> Quad { Quad.square(@at, @radius * 1.15 + 6) }

// The thing over its shadow, as a premultiplied color. `lift` is how high it's held, in cells.
pub fn Thing.color_at(self, place: Vec2, lift: F32, lighting: Lighting) -> Rgba {
  figure = @figure(place)
  if figure.distance > 8 { return shading.transparent }

  // A step toward the light leads out of the figure wherever its edge faces the light.
  step = 0.9 + lift
  toward_light = @figure(place - shadow_direction * step).distance
  shadow = smoothstep(0.8 + lift * 0.5, -0.8, toward_light) * 0.5 * (1 - lighting.enlarger)
  facing = ((toward_light - figure.distance) / step).clamp(-1, 1)
  surface = if @kind.is_key() {
    @metal(place, figure, facing)
  } else {
    @leaf(place, figure, facing)
  }

  black.with_alpha(shadow)
    .mix((surface * lighting.at(place)).opaque(), lighting.coverage(figure.distance))
}

fn Thing.leaf(self, place: Vec2, figure: Figure, facing: F32) -> Rgb {
  autumn = smoothstep(0.45, 1, noise(@local(place) * 2 + @bend * 90)) * 0.5
  flesh = @kind.color.mix(rgb(0.6, 0.3, 0.03), autumn) * (0.45 + @thinness(place, figure) * 0.55)
  flesh.mix(@kind.color * 0.6 + rgb(0.2, 0.2, 0.06), figure.line * 0.8)
    * (0.85 + facing * 0.3 * smoothstep(-2.5, 0, figure.distance))
}

fn Thing.metal(self, place: Vec2, figure: Figure, facing: F32) -> Rgb {
  bevel = smoothstep(-1.3, -0.1, figure.distance)
  tarnish = 0.45 + noise(@local(place) * 7) * 0.3
  @kind.color * (tarnish * (1 - figure.line * 0.6) * (1 + facing * bevel * 0.9))
    + max(facing * bevel, 0).powi(4) * 0.45
}
