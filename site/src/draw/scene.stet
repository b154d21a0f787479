// Draws a frame, from the back of the picture to the front.
import browser
import graphics { Frame }
import shading { Camera2d, black, transparent }
import ../rules/farm { Farm }
import ./backdrop
import ./light { Light }

pub fn draw(canvas: HTMLCanvasElement, farm: Farm, camera: Camera2d, time: F32) {
  var frame = Frame.new(canvas)
  light = Light(time, camera.size.y / F32(frame.height), farm.hour())
  sky = frame.render_to_texture(768, 384, transparent, (edit pass) => {
    pass.camera = backdrop.sky_extent
    pass.fill(pixel => backdrop.paint_sky(light, pixel.position_2d()))
  })

  frame.render_to_screen(black, (edit pass) => {
    pass.camera = camera
    pass.fill(pixel => backdrop.color(light, sky, pixel.position_2d()))
  })
}
