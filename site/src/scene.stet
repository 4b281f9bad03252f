// The bench, and the enamel tray that stands on it.
import graphics { Texture }
import shading { Rgb, Vec2, exp, floor, fract, noise, rgb, sin, smoothstep, vec2 }
import ./film { film_at }
import ./layout { box_distance, paper_size, rim_width, tray_center, tray_size }
import ./lighting { Lighting, shadow_direction }
import ./liquid { surface_at }
import ./picture
import ./world { World }

const enamel: Rgb = rgb(0.34, 0.045, 0.04)
const lip_enamel: Rgb = rgb(0.2, 0.025, 0.025)
const lip_width: F32 = 4

pub data Scene { lighting: Lighting, tilt: Vec2, surface: Texture, film: Texture }

pub fn Scene.color_at(self, world: World, seen: Vec2) -> Rgb {
  place = on_tilted_tray(seen, @tilt)
  cover = @lighting.coverage(beyond_floor(place) - rim_width)
  var color = shading.black
  if cover < 1 { color += @bench_at(seen) * (1 - cover) }
  if cover > 0 { color += @tray_at(world, place) * cover }
  color
}

// The raised side of a tilted tray is nearer to the eye, and so looks larger.
fn on_tilted_tray(seen: Vec2, tilt: Vec2) -> Vec2 {
  from_center = seen - tray_center - tilt * 2.5
  tray_center + from_center * (1 + from_center.dot(tilt) * 0.00022)
}

// The reverse of that, nearly enough.
pub fn as_seen(place: Vec2, tilt: Vec2) -> Vec2 { place * 2 - on_tilted_tray(place, tilt) }

// The signed distance to the edge of the tray's floor.
fn beyond_floor(place: Vec2) -> F32 { box_distance(place - tray_center, tray_size, 9) }

fn Scene.bench_at(self, place: Vec2) -> Rgb {
  plank = floor(place.y / 74 + 0.3)
  along = vec2(place.x * 0.012 + plank * 7, place.y * 0.3)
  grain = noise(along + vec2(0, noise(along * vec2(1.5, 0.1)) * 5)) * 0.65
    + noise(along * vec2(9, 6)) * 0.35
  seam = smoothstep(0.002, 0.014, (fract(place.y / 74 + 0.8) - 0.5).abs())
  wood = rgb(0.022, 0.015, 0.012).mix(rgb(0.07, 0.046, 0.032), grain) * (0.4 + seam * 0.6)

  lift = 6 + @tilt.length() * 3 - (place - tray_center).dot(@tilt) * 0.03
  shadow = smoothstep(lift * 1.5 + 4, -6, beyond_floor(place - shadow_direction * lift) - rim_width)
  wood * @lighting.at(place) * (1 - shadow * 0.85)
}

fn Scene.tray_at(self, world: World, place: Vec2) -> Rgb {
  surface = surface_at(@surface, place)
  beyond = beyond_floor(place)

  // Deeper liquid climbs farther up the sloping wall.
  shore = beyond - min(surface.depth * 4.5, rim_width - lip_width)
  wetness = surface.wetness() * @lighting.coverage(shore)
  under = place + surface.refraction() * (wetness * smoothstep(0, -8, beyond))
  dry = (if beyond > 0 { @wall_at(place, beyond) } else { @floor_at(world, under) })
  meniscus = exp(-shore * shore * 2.5) * surface.wetness() * 0.1
  dry.mix(surface.over(dry, place, @lighting), wetness) + @lighting.glint() * meniscus
}

fn Scene.wall_at(self, place: Vec2, beyond: F32) -> Rgb {
  outward = vec2(
    beyond_floor(place + vec2(0.1, 0)) - beyond,
    beyond_floor(place + vec2(0, 0.1)) - beyond,
  ) * 10
  facing = outward.dot(shadow_direction)
  rise = smoothstep(0, 4, beyond)
  wall = enamel * (wall_shade(place) * (1 - rise) + rise * (0.75 + facing * 0.4 + beyond * 0.03))

  // `roll` runs from -1.0 to 1.0 across the rounded lip.
  roll = (beyond - rim_width) / lip_width * 2 + 1
  gleam = exp(-(roll + facing * 0.5).powi(2) * 14) * (0.04 + facing * facing * 0.3)
  light = @lighting.at(place)
  (wall * light).mix(
    (lip_enamel + gleam) * light,
    @lighting.coverage(rim_width - lip_width - beyond),
  )
}

// The walls shade the floor, most of all on the safelight's side.
fn wall_shade(place: Vec2) -> F32 {
  1 - smoothstep(-12, 6, beyond_floor(place - shadow_direction * 5)) * 0.5
}

fn Scene.floor_at(self, world: World, place: Vec2) -> Rgb {
  // Ribs keep the paper from sticking to the floor.
  across = (fract(place.x / 24) - 0.5) * 24
  rib = -across * exp(-across * across * 0.3) * smoothstep(-4, -8, beyond_floor(place))
  beyond_paper = box_distance(place - tray_center, paper_size, 0.5)
  paper_shadow =
    smoothstep(2.5, -1.5, box_distance(place - tray_center - shadow_direction * 1.3, paper_size, 1))
  bare = enamel * ((1 + rib * 0.3) * (1 - paper_shadow * 0.55))
  paper = picture.color_at(world.sheet, world.basin.tray.grid, place)
  color = bare.mix(paper, @lighting.coverage(beyond_paper))
  film_at(@film, place).light(color, place, @lighting) * wall_shade(place)
}
