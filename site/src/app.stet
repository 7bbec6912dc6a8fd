// The page, which moves the world on and draws it in each frame.
import browser
import gpu
import graphics
import ./scene/camera { Camera }
import ./scene/scene { Scene }
import ./world

var screen: HTMLCanvasElement? = none
var has_gpu: Bool? = none

// A browser may take its GPU away, as after a long sleep, and then have none for a while.
task find_gpu {
  loop {
    @has_gpu = await gpu.start()
    if @has_gpu == true {
      await gpu.lost()
      @has_gpu = none
    }

    await sleep(2s)
  }
}

task play {
  run while @has_gpu == true and @screen is some(canvas)

  var scene = Scene(world.field)
  var last_frame = await Window.next_frame()
  loop {
    now = await Window.next_frame()

    // A hidden tab gets no frames, so the gap is limited.
    seconds = min(now - last_frame, 100.0) / 1000.0
    last_frame = now
    if world.advance(seconds) { scene.follow(world.field) }
    scene.step(F32(seconds))
    graphics.resize_to_display(canvas)
    scene.draw(canvas, Camera {}, F32(world.phase()))
  }
}

view Page() {
  <main>
    <canvas
      role="img"
      aria-label="Arctic ground seen from above, where frost sorts the stones into rings."
      on.mount={@screen = element}
    ></canvas>
    if @has_gpu == false { <p role="alert">"This page needs WebGPU."</p> }
  </main>
}
