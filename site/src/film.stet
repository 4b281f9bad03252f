// How the film of liquid on the paper looks. Where it has been stopped, a cool light shows it. It
// can also be shown in false colors, by how much of its developer is spent.
import graphics { Frame, Texture }
import shading { Rgb, Vec2, rgb, rgba, smoothstep, transparent }
import ./cell { film_volume }
import ./layout { columns, rows, tray_size }
import ./lighting { Lighting }
import ./tray { Tray }

const frost: Rgb = rgb(0.62, 0.72, 0.82)

// The dye shades from each of these to the next.
pub table Dye  | label: Str     | share_fresh: F32 | color: Rgb {
  fresh        | "Fresh"        | 1                | rgb(0.03, 0.62, 0.6)
  nearly_spent | "Nearly spent" | 0.1              | rgb(0.06, 0.17, 0.9)
  spent        | "Wholly spent" | 0                | rgb(0.85, 0.05, 0.38)
}

// Each of these runs from 0.0 to about 1.0.
pub data Film { fresh: F32, spent: F32, stopped: F32 }

pub fn render(edit frame: Frame, tray: Tray) -> Texture {
  frame.render_to_texture(columns, rows, transparent, (edit pass) => {
    pass.fill_with_alpha(:replace, pixel => {
      film = tray.grid.at(pixel.column(), pixel.row()).film
      stopped = share_stopped(tray, pixel.column(), pixel.row())
      rgba(F32(film.fresh) / film_volume, F32(film.spent) / film_volume, stopped, 0)
    })
  })
}

// Counting the cells all around takes the corners off the stop bath's edge.
fn share_stopped(tray: Tray, x: Int, y: Int) -> F32 {
  var count: F32 = 0
  for k in 0..9 {
    if tray.grid.at(x + k % 3 - 1, y + k / 3 - 1).is_stopped { count += 1 }
  }

  count / 9
}

pub fn film_at(texture: Texture, place: Vec2) -> Film {
  texel = texture.sample(place / tray_size)
  Film { fresh: texel.r, spent: texel.g, stopped: texel.b }
}

// How a surface of this color looks under the film and the lamps.
pub fn Film.light(self, color: Rgb, place: Vec2, lighting: Lighting) -> Rgb {
  frozen = smoothstep(0.2, 0.8, @stopped) * (1 - lighting.room)
  rime = frost * (frozen * (1 - @stopped) * 0.6)
  plain = color * lighting.at(place).mix(frost, frozen) + rime
  plain.mix(@dyed(color), lighting.dye * smoothstep(0, 0.3, @fresh + @spent) * (1 - frozen))
}

// The picture still shows faintly through the dye.
fn Film.dyed(self, color: Rgb) -> Rgb {
  share = @fresh / max(@fresh + @spent, 0.001)
  middle = Dye.nearly_spent
  end: Dye = if share > middle.share_fresh { :fresh } else { :spent }

  // Halos come from the last of the fresh developer, and square roots give that more of the colors.
  from = middle.share_fresh.sqrt()
  along = (share.sqrt() - from) / (end.share_fresh.sqrt() - from)
  middle.color.mix(end.color, along) * (0.3 + color.g * 0.8)
}
