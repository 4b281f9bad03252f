// Everything in the darkroom. The page sends it commands, steps it and draws it.
import browser
import gpu
import graphics { Frame }
import shading { Camera2d, Vec2, black }
import ./arrangement { Arrangement }
import ./basin { Basin, steps_per_second }
import ./layout { columns, rows }
import ./lighting { Lighting }
import ./liquid
import ./scene { Scene }

// Places are in cells.
pub type Command = press(Vec2) | move(Vec2) | release | add_leaf | add_key | shuffle | clear

pub type World { basin: Basin, arrangement: Arrangement, steps: Int = 0 }

pub fn World.new(seed: Int) -> World {
  World { basin: Basin(columns, rows), arrangement: Arrangement(seed) }
}

pub fn World.obey(edit self, command: Command) {
  match command {
    :press(place) => @arrangement.pick_up(place)
    :move(place) => @arrangement.drag_to(place)
    :release => @arrangement.put_down()
    :add_leaf => @arrangement.add_leaf()
    :add_key => @arrangement.add_key()
    :shuffle => @arrangement.shuffle()
    :clear => @arrangement.clear()
  }
}

pub fn World.step(edit self) { @steps += 1 }

pub fn World.draw(self, canvas: HTMLCanvasElement, camera: Camera2d) {
  var frame = Frame.new(canvas)
  scene = Scene {
    lighting: Lighting { enlarger: 0, room: 0, pixel: camera.size.y / F32(frame.height) },
    tilt: Vec2.zero(),
    surface: liquid.render_surface(edit frame, @basin, F32(@steps) / steps_per_second),
  }

  frame.render_to_screen(black, (edit pass) => {
    pass.camera = camera
    pass.fill(pixel => scene.color_at(pixel.position_2d()))
    pass.draw_quads(
      gpu.Buffer.of(@arrangement.things),
      :premultiplied,
      thing => thing.quad(),
      (pixel, thing) => thing.color_at(pixel.position_2d(), 0, scene.lighting),
    )
  })
}
