// Draws a frame, from the back of the picture to the front.
import browser
import gpu
import graphics { Frame }
import shading { Camera2d, Vec2, black, transparent }
import ../rules/farm { Farm }
import ./air
import ./backdrop
import ./ground
import ./light { Light }
import ./patches
import ./plants
import ./relief { Relief }
import ./scenery

// It keeps what's the same in every frame.
pub type Scene { layout: List<patches.Nudge> }

pub fn Scene.new() -> Scene { Scene { layout: patches.nudges() } }

pub fn Scene.draw(self, canvas: HTMLCanvasElement, farm: Farm, camera: Camera2d, time: F32) {
  var frame = Frame.new(canvas)
  light = Light(time, camera.size.y / F32(frame.height), farm.weather())
  sky = frame.render_to_texture(768, 384, transparent, (edit pass) => {
    pass.camera = backdrop.sky_extent
    pass.fill(pixel => backdrop.paint_sky(light, pixel.position_2d()))
  })

  Relief { shape, water, crop } = Relief(edit frame, gpu.Buffer.of(patches.describe(farm, @layout)))
  frame.render_to_screen(black, (edit pass) => {
    pass.camera = camera
    pass.fill(pixel => backdrop.color(light, sky, pixel.position_2d()))
    pass.fill_with_alpha(:alpha, pixel => ground.color(pixel, light, sky, shape, water, crop))
    pass.draw_quads(
      gpu.Buffer.of(scenery.props(farm, 2)),
      :premultiplied,
      prop => prop.quad(),
      (pixel, prop) => prop.color(light, pixel.position_2d()),
    )
    pass.draw_quads(
      gpu.Buffer.of(plants.tufts(farm, @layout)),
      :alpha,
      tuft => tuft.quad(),
      (pixel, tuft) => tuft.color(light, pixel.position_2d()),
    )
    pass.fill_with_alpha(:premultiplied, pixel => air.color(light, pixel.position_2d()))
  })
}
