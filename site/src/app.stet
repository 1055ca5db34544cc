// The page: it passes input to the world, steps it 60 times a second, and draws it on each frame.
import browser
import gpu
import graphics
import shading { Vec2, sqrt, vec2 }
import widgets/tooltips
import ./controls { Toolbar }
import ./draw/scene
import ./draw/scenery { Scenery }
import ./hand { Hand }
import ./input
import ./readout { Readout }
import ./rules/ledger { Ledger }
import ./session { Session }
import ./signs { Heading, SliceCaption }
import ./thaw { Thaw }
import ./weather { Weather, step_seconds }
import ./wind

// Nothing on the page can get round the ledger's rules, as by dampening a cell so that it sticks.
claim never uses Ledger.set_dampness except [Weather.new, Weather.step]
claim never uses Ledger.snow_on except [Weather.new, Weather.step]
claim never uses Ledger.melt_cell except [Weather.step]
claim never uses Ledger.melt_layer except [Thaw.melt]
claim never uses Ledger.move_thing except [wind.blow]
claim never uses Ledger.pick_up except [Hand.step, Hand.release, Hand.choose, Hand.undo]
claim never uses Ledger.take_off except [Hand.step, Hand.release, Hand.choose, Hand.undo]

var screen: HTMLCanvasElement? = none
var has_gpu: Bool? = none
var painted: Scenery? = none
var shown = Readout {}

// A browser may take its GPU away, as after a long sleep. Only the scenery is lost with it.
task find_gpu {
  loop {
    @has_gpu = await gpu.start()
    if @has_gpu == true {
      await gpu.lost()
      (@has_gpu, @painted) = (none, none)
    }

    await sleep(2s)
  }
}

task play {
  run while @screen is some(canvas)

  var session = Session(size_of(canvas), Random.below(1_000_000))
  var last_frame = await Window.next_frame(), unspent = step_seconds / 4
  loop {
    now = await Window.next_frame()

    // Steps are all the same length. A hidden tab gets no frames, so the gap is limited.
    unspent = min(unspent + F32(now - last_frame) / 1000, 6.25 * step_seconds)
    last_frame = now
    session.window = size_of(canvas)
    for request in input.take_requests() { session.handle(request) }
    if @has_gpu != true { continue }

    while unspent >= step_seconds {
      session.step()
      unspent -= step_seconds
    }

    @shown = Readout.of(session)
    draw(canvas, session)
  }
}

fn size_of(canvas: HTMLCanvasElement) -> Vec2 {
  vec2(F32(max(canvas.client_width, 1)), F32(max(canvas.client_height, 1)))
}

fn draw(canvas: HTMLCanvasElement, session: Session) {
  graphics.resize_to_display(canvas)
  pixels_per_cell =
    sqrt(F32(canvas.width) * F32(canvas.height) / F32(session.world.yard.cell_count()))
  detail = pixels_per_cell.round().to_int_clamped(2, 8)
  if @painted?.detail != detail { @painted = Scenery(session.world.yard, detail) }
  if @painted is some(painted) { scene.draw(canvas, session, painted) }
}

view Page() {
  <main class="dark" on.keydown={input.press_key(event)} on.keyup={input.release_key(event)}>
    <canvas
      role="img"
      aria-label="A snowy yard, seen from above. Drag or hold the arrow keys to roll a snowball, and press N to start another. After B, the arrows carry a ball or a thing, to build a snowman, and Z takes that back. With Shift, the arrows move your hand to another place or ball."
      on.mount={@screen = element}
      on.pointerdown={input.press_pointer(event)}
      on.pointermove={input.move_pointer(event)}
      on.pointerup={input.release_pointer(event)}
      on.pointercancel={input.release_pointer(event)}
    ></canvas>
    if @has_gpu == true {
      <Heading hint={@shown.hint} tally={@shown.tally}/>
      if @shown.caption is some(caption) {
        <SliceCaption caption={caption} on.close={input.request(:close_slice)}/>
      }
      <Toolbar shown={@shown} on.request={input.request(value)}/>
    } else if @has_gpu == false {
      <p class="apology">"This page needs WebGPU."</p>
    }
    <tooltips.Tooltips/>
  </main>
}
