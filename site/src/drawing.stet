// Draws the world, from the bench upward.
import browser
import gpu
import graphics { Frame, RenderPass }
import shading { Camera2d, Quad, Rgb, black, rgb }
import ./layout { paper_size, tray_center }
import ./film
import ./lighting { Lighting }
import ./liquid
import ./scene { Scene }
import ./world { World }

const ink_color: Rgb = rgb(0.01, 0.025, 0.14)

// `time` is in seconds, and only moves the ripples and the jug's stream.
pub fn draw(world: World, time: F32, canvas: HTMLCanvasElement, camera: Camera2d) {
  var frame = Frame.new(canvas)
  lighting = Lighting {
    enlarger: world.fades.enlarger,
    room: world.fades.room,
    dye: world.fades.dye,
    pixel: camera.size.y / F32(frame.height),
  }

  scene = Scene {
    lighting,
    tilt: world.tilt,
    surface: liquid.render_surface(edit frame, world.basin, time),
    film: film.render(edit frame, world.basin.tray),
  }

  frame.render_to_screen(black, (edit pass) => {
    pass.camera = camera
    pass.fill(pixel => scene.color_at(world, pixel.position_2d()))
    if world.stage is not :dry { draw_bubbles(edit pass, world, lighting) }
    if world.fades.lifted < 0.99 {
      draw_ink(edit pass, world, lighting)
      draw_things(edit pass, world, lighting)
    }

    draw_tools(edit pass, world, time, lighting)
  })
}

fn draw_bubbles(edit pass: RenderPass, world: World, lighting: Lighting) {
  pass.draw_quads(
    world.bubbles,
    :premultiplied,
    bubble => bubble.quad(scene.as_seen(bubble.at, world.tilt)),
    (pixel, bubble) => bubble.color_at(pixel.uv, lighting),
  )
}

fn draw_things(edit pass: RenderPass, world: World, lighting: Lighting) {
  lifted = world.fades.lifted
  if world.arrangement.things.is_empty() { return }
  pass.draw_quads(
    gpu.Buffer.of(world.arrangement.things),
    :premultiplied,
    thing => thing.quad(),
    (pixel, thing) => thing.color_at(pixel.position_2d(), lifted * 4, lighting) * (1 - lifted),
  )
}

fn draw_ink(edit pass: RenderPass, world: World, lighting: Lighting) {
  strength = 1 - world.fades.lifted
  pass.draw_quads(
    gpu.Buffer.of([Quad.rectangle(tray_center, paper_size, 0)]),
    :alpha,
    quad => quad,
    (pixel, _) => {
      place = pixel.position_2d()
      (ink_color * lighting.at(place)).with_alpha(world.sheet.ink_at(place) * strength)
    },
  )
}

fn draw_tools(edit pass: RenderPass, world: World, time: F32, lighting: Lighting) {
  if world.brush.presence > 0.01 {
    pass.draw_quads(
      gpu.Buffer.of([world.brush]),
      :premultiplied,
      brush => brush.quad(),
      (pixel, brush) => brush.color_at(pixel.position_2d(), lighting),
    )
  }

  if world.jug.presence > 0 {
    pass.draw_quads(
      gpu.Buffer.of([world.jug]),
      :premultiplied,
      jug => jug.quad(),
      (pixel, jug) => jug.color_at(pixel.position_2d(), time, lighting),
    )
  }
}
