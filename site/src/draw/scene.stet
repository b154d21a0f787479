// Draws a frame, from the back of the picture to the front.
import browser
import gpu { Buffer }
import graphics { Frame, RenderPass }
import shading { Camera2d, black, transparent }
import ../rules/chores { Chores }
import ../rules/world { World }
import ./air
import ./backdrop
import ./cursor { Cursor }
import ./figures
import ./ground
import ./light { Light }
import ./marks
import ./patches
import ./plants
import ./relief { Relief }
import ./scenery

// It keeps what's too slow to work out for every frame. `seconds` is the clock for things that sway
// and drift, which don't hurry when the game does.
pub type Scene { layout: List<patches.Nudge>, badges: List<marks.Badge> = [], seconds: F64 = 0.0 }

pub fn Scene.new() -> Scene { Scene { layout: patches.nudges() } }

pub fn Scene.animate(edit self, seconds: F64) { @seconds += seconds }

pub fn Scene.update_badges(
  edit self,
  world: World,
  are_shown: Bool,
  is_helping: Bool,
  chores: Chores,
) {
  @badges = if are_shown {
    marks.badges(world.farm, is_helping: is_helping, chores: chores)
  } else {
    []
  }
}

pub fn Scene.draw(self, canvas: HTMLCanvasElement, world: World, camera: Camera2d, cursor: Cursor) {
  var frame = Frame.new(canvas)
  light = Light(F32(@seconds), camera.size.y / F32(frame.height), world.farm.weather())
  sky = frame.render_to_texture(768, 384, transparent, (edit pass) => {
    pass.camera = backdrop.sky_extent
    pass.fill(pixel => backdrop.paint_sky(light, pixel.position_2d()))
  })

  cells = Buffer.of(patches.describe(world.farm, @layout))
  Relief { shape, water, crop } = Relief(edit frame, cells)
  frame.render_to_screen(black, (edit pass) => {
    pass.camera = camera
    pass.fill(pixel => backdrop.color(light, sky, pixel.position_2d()))
    pass.fill_with_alpha(
      :alpha,
      pixel => ground.color(pixel, light, cursor, sky, shape, water, crop),
    )
    @draw_upright_things(edit pass, world, light)
    pass.fill_with_alpha(:premultiplied, pixel => air.color(light, pixel.position_2d()))
    pass.draw_quads(
      Buffer.of(@badges),
      :premultiplied,
      badge => badge.quad(),
      (pixel, badge) => badge.color(light, pixel.position_2d()),
    )
    pass.draw_quads(
      Buffer.of(marks.flags(world.farm)),
      :premultiplied,
      flag => flag.quad(),
      (pixel, flag) => flag.color(light, pixel.position_2d()),
    )
  })
}

fn Scene.draw_upright_things(self, edit pass: RenderPass, world: World, light: Light) {
  pass.draw_quads(
    Buffer.of(scenery.props(world.farm, world.village)),
    :premultiplied,
    prop => prop.quad(),
    (pixel, prop) => prop.color(light, pixel.position_2d()),
  )
  pass.draw_quads(
    Buffer.of(plants.tufts(world.farm, @layout)),
    :alpha,
    tuft => tuft.quad(),
    (pixel, tuft) => tuft.color(light, pixel.position_2d()),
  )
  pass.draw_quads(
    Buffer.of(marks.gates(world.farm, @layout)),
    :premultiplied,
    gate => gate.quad(),
    (pixel, gate) => gate.color(light, pixel.position_2d()),
  )
  pass.draw_quads(
    Buffer.of(figures.all(world, light.time)),
    :premultiplied,
    figure => figure.quad(),
    (pixel, figure) => figure.color(light, pixel.position_2d()),
  )
}
