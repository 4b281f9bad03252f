// Draws the world, from the bench upward.
import browser
import gpu
import graphics { Frame, RenderPass }
import shading { Camera2d, Vec2, black }
import ./basin { steps_per_second }
import ./lighting { Lighting }
import ./liquid
import ./picture
import ./scene { Scene }
import ./world { World }

pub fn draw(world: World, canvas: HTMLCanvasElement, camera: Camera2d) {
  var frame = Frame.new(canvas)

  // An F32 would lose its fractions after hours, so the ripples start again every hour.
  time = F32(world.steps % (3600 * steps_per_second)) / steps_per_second
  lighting = Lighting {
    enlarger: world.fades.enlarger,
    room: 0,
    pixel: camera.size.y / F32(frame.height),
  }

  scene = Scene {
    lighting,
    tilt: Vec2.zero(),
    surface: liquid.render_surface(edit frame, world.basin, time),
    silver: picture.render_silver(edit frame, world.basin.tray),
  }

  frame.render_to_screen(black, (edit pass) => {
    pass.camera = camera
    pass.fill(pixel => scene.color_at(world.sheet, pixel.position_2d()))
    draw_things(edit pass, world, lighting)
    if world.jug.presence > 0 {
      pass.draw_quads(
        gpu.Buffer.of([world.jug]),
        :premultiplied,
        jug => jug.quad(),
        (pixel, jug) => jug.color_at(pixel.position_2d(), time, lighting),
      )
    }
  })
}

fn draw_things(edit pass: RenderPass, world: World, lighting: Lighting) {
  lifted = world.fades.lifted
  if lifted > 0.99 or world.arrangement.things.is_empty() { return }
  pass.draw_quads(
    gpu.Buffer.of(world.arrangement.things),
    :premultiplied,
    thing => thing.quad(),
    (pixel, thing) => thing.color_at(pixel.position_2d(), lifted * 4, lighting) * (1 - lifted),
  )
}
