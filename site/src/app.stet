// The page: it steps the world 60 times a second, and draws it on each frame.
import browser
import gpu
import graphics
import shading { Vec2, sqrt, vec2 }
import ./draw/scene
import ./draw/scenery { Scenery }
import ./layout { Layout }
import ./weather { step_seconds }
import ./world { World }
import ./yard { Yard }

var screen: HTMLCanvasElement? = none
var has_gpu: Bool? = none
var painted: Scenery? = none

// A browser may take its GPU away, as after a long sleep. Only the scenery is lost with it.
task find_gpu {
  loop {
    @has_gpu = await gpu.start()
    if @has_gpu == true {
      await gpu.lost()
      (@has_gpu, @painted) = (none, none)
    }

    await sleep(2s)
  }
}

task play {
  run while @screen is some(canvas)

  var world = World(Yard.shaped_for(size_of(canvas).x / size_of(canvas).y), Random.below(1_000_000))
  var last_frame = await Window.next_frame(), unspent = step_seconds / 4
  loop {
    now = await Window.next_frame()

    // Steps are all the same length. A hidden tab gets no frames, so the gap is limited.
    unspent = min(unspent + F32(now - last_frame) / 1000, 6.25 * step_seconds)
    last_frame = now
    if @has_gpu != true { continue }

    while unspent >= step_seconds {
      world.step()
      unspent -= step_seconds
    }

    draw(canvas, world, Layout { window: size_of(canvas), yard: world.yard })
  }
}

fn size_of(canvas: HTMLCanvasElement) -> Vec2 {
  vec2(F32(max(canvas.client_width, 1)), F32(max(canvas.client_height, 1)))
}

fn draw(canvas: HTMLCanvasElement, world: World, layout: Layout) {
  graphics.resize_to_display(canvas)
  pixels_per_cell = sqrt(F32(canvas.width) * F32(canvas.height) / F32(world.yard.cell_count()))
  detail = pixels_per_cell.round().to_int_clamped(2, 8)
  if @painted?.detail != detail { @painted = Scenery(world.yard, detail) }
  if @painted is some(painted) { scene.draw(canvas, world, layout, painted) }
}

view Page() {
  <main>
    <canvas
      role="img"
      aria-label="A snowy yard, seen from above"
      on.mount={@screen = element}
    ></canvas>
    if @has_gpu == false { <p>"This page needs WebGPU."</p> }
  </main>
}
