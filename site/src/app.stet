// The page: it runs the farm, and draws it on each frame.
import browser
import gpu
import graphics
import ./draw/picture
import ./draw/scene { Scene }
import ./rules/farm { Farm, ticks_per_second }

var screen: HTMLCanvasElement? = none
var has_gpu: Bool? = none

// A browser may take its GPU away, as after a long sleep, and then have none for a while.
task find_gpu {
  loop {
    @has_gpu = await gpu.start()
    if @has_gpu == true {
      await gpu.lost()
      @has_gpu = none
    }

    await sleep(2s)
  }
}

task play {
  run while @has_gpu == true and @screen is some(canvas)

  var farm = Farm()
  scene = Scene()
  var last_frame = await Window.next_frame(), ticks_due = 0.25
  loop {
    now = await Window.next_frame()

    // A hidden tab gets no frames, so the gap is limited.
    ticks_due += min(now - last_frame, 100.0) / 1000.0 * ticks_per_second
    last_frame = now
    while ticks_due >= 1.0 {
      farm.tick()
      ticks_due -= 1.0
    }

    graphics.resize_to_display(canvas)
    camera = picture.camera(F32(canvas.width) / F32(max(canvas.height, 1)))
    scene.draw(canvas, farm, camera, F32(now / 1000.0))
  }
}

view Page() {
  <main>
    <canvas role="img" aria-label="A hill in a lake" on.mount={@screen = element}></canvas>
    if @has_gpu == false { <p>"This page needs WebGPU."</p> }
  </main>
}
