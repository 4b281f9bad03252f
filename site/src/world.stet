// Everything in the darkroom. The page sends it commands, steps it and draws it.
import browser
import graphics { Frame }
import shading { Camera2d, Vec2, black }
import ./basin { Basin, steps_per_second }
import ./layout { columns, rows }
import ./lighting { Lighting }
import ./liquid
import ./scene { Scene }
import ./tray { Stream }

pub type World { basin: Basin, steps: Int = 0 }

pub fn World.new() -> World { World { basin: Basin(columns, rows) } }

pub fn World.step(edit self) {
  @steps += 1
  if @steps < 150 {
    @basin.tray.pour(Stream { chemical: :developer, x: 90, y: 120, radius: 20, amount: 130_000 })
  }

  @basin.step(Vec2.zero())
}

pub fn World.draw(self, canvas: HTMLCanvasElement, camera: Camera2d) {
  var frame = Frame.new(canvas)
  scene = Scene {
    lighting: Lighting { enlarger: 0, room: 0, pixel: camera.size.y / F32(frame.height) },
    tilt: Vec2.zero(),
    surface: liquid.render_surface(edit frame, @basin, F32(@steps) / steps_per_second),
  }

  frame.render_to_screen(black, (edit pass) => {
    pass.camera = camera
    pass.fill(pixel => scene.color_at(pixel.position_2d()))
  })
}
