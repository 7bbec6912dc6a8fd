// The page, which moves the world on and draws it in each frame.
import browser
import gpu
import graphics
import site
import widgets/tooltips { Tooltips }
import ./controls/brush { PaintTally }
import ./controls/calendar { Calendar }
import ./controls/dig { CutPanel }
import ./controls/hand { Tools }
import ./controls/keys
import ./controls/land { Land }
import ./controls/title { Title }
import ./controls/viewport { Viewport }
import ./scene/scene { Scene }
import ./world { World, outlook }

const config = site.Config { wasm: ["site/src/engine"] }

var has_gpu: Bool? = none
var gpus_found = 0
var has_world = false

// A browser may take its GPU away, as after a long sleep, and then have none for a while.
task find_gpu {
  loop {
    @has_gpu = await gpu.start()
    if @has_gpu == true {
      @gpus_found += 1
      await gpu.lost()
      @has_gpu = none
    }

    await sleep(2s)
  }
}

// The world outlasts any one GPU, and a scene doesn't.
task play {
  run while @gpus_found > 0 and viewport.canvas is some(canvas)

  var world = World()
  @has_world = true
  loop {
    if @has_gpu == true { await show(edit world, canvas) }
    await sleep(100ms)
  }
}

// Runs frames until the GPU is lost.
fn show(edit world: World, canvas: HTMLCanvasElement) {
  this_gpu = @gpus_found
  var scene = Scene(world.engine)
  var last_frame = await Window.next_frame()
  loop {
    now = await Window.next_frame()
    if @has_gpu != true or @gpus_found != this_gpu { return }

    // A hidden tab gets no frames, so the gap is limited.
    seconds = min(now - last_frame, 250.0) / 1000.0
    last_frame = now
    if world.advance(seconds) { scene.follow(world.engine) }
    scene.step(F32(seconds), outlook())
    graphics.resize_to_display(canvas, most_pixels: 2_500_000)
    scene.draw(canvas, outlook())
    if dig.trench is not none and dig.canvas is some(panel) {
      graphics.resize_to_display(panel, most_pixels: 600_000)
      scene.draw_cut(panel, outlook())
    }
  }
}

view Page() {
  <main class="dark" on.keydown={keys.press(event)} on.wheel={viewport.refuse_magnifying(event)}>
    <Viewport/>
    <div class="controls" on.pointerdown={viewport.press_if_on_panel(event)}>
      <div class="top">
        <Title/>
        <CutPanel/>
      </div>
      <Land/>
      <div class="hand">
        <PaintTally/>
        <Tools/>
      </div>
      <Calendar/>
    </div>
    if @has_gpu == false {
      <p class="notice" role="alert">"This page needs WebGPU."</p>
    } else if not @has_world {
      <p class="notice" role="status">"The first winters are passing…"</p>
    }
    <Tooltips/>
  </main>
}
