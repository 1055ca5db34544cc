// Draws one frame, from the ground up.
import browser
import graphics { Frame, RenderPass }
import shading { Camera2d, Vec2 }
import ../session { Session }
import ../snowman { shown_at }
import ./balls { Tiers }
import ./canopy
import ./evening
import ./faces
import ./flowers
import ./ground
import ./journey
import ./light { Light, backdrop }
import ./meltwater
import ./people
import ./preview
import ./scenery { Scenery }
import ./things

pub fn draw(canvas: HTMLCanvasElement, session: Session, scenery: Scenery) {
  (world, layout) = (session.world, session.layout())
  var frame = Frame.new(canvas)
  camera = layout.yard_camera()
  in_pixels = Camera2d { top_left: Vec2.zero(), size: layout.window }

  // The shaders' clock starts again each hour, since an F32 can't time a long visit finely.
  light = Light(world.mood.dusk, F32(world.time.floor_mod(3600)), camera.size.y / F32(frame.height))
  stains = meltwater.paint_stains(edit frame, world, scenery.detail)
  daylight = Light(0, light.time, layout.window.y / F32(frame.height))
  tiers = Tiers.of(world)
  frame.render_to_screen(backdrop, (edit pass) => {
    pass.camera = camera
    ground.draw(edit pass, world, stains, scenery, light)
    meltwater.draw_puddles(edit pass, world, light)
    flowers.draw(edit pass, world, light)
    things.draw(edit pass, things.on_lawn(world), light)
    tiers.draw_on_lawn(edit pass, world, light)
    people.draw_children(edit pass, world.children, light)
    mittens = people.mittens(session.hand, world, session.is_shift_down)
    if session.hand.held is not none { things.draw(edit pass, mittens, light) }
    canopy.draw(edit pass, scenery, world.mood.frost, light)
    evening.draw(edit pass, world.yard, world.mood.dusk, light.time)

    pass.camera = in_pixels
    draw_slice(edit pass, session, daylight)

    // Neither the hedge, the trees nor the plate may hide a snowman.
    pass.camera = camera
    tiers.draw_raised(edit pass, world, light)
    if session.hand.held is none { things.draw(edit pass, mittens, light) }
    preview.draw(edit pass, world, session.hand.at, light)

    pass.camera = in_pixels
    draw_cut(edit pass, session, daylight)
  })
}

fn draw_slice(edit pass: RenderPass, session: Session, light: Light) {
  ball = session.world.ball(session.slicer.ball) else return
  (layout, layers) = (session.layout(), session.world.ledger.spirals[ball.spiral].layers)
  if layout.openness > 0 { journey.draw_path(edit pass, ball, layers, layout, light) }
  faces.draw_plate(edit pass, layout.plate(), light)
  faces.draw(edit pass, ball, layers, layout.plate().center, layout.slice_scale(ball.radius), light)
}

// While a slice is open, the ball in the yard is cut open too.
fn draw_cut(edit pass: RenderPass, session: Session, light: Light) {
  ball = session.world.ball(session.slicer.ball) else return
  (layout, layers) = (session.layout(), session.world.ledger.spirals[ball.spiral].layers)
  if layout.openness == 0 { return }
  center = layout.to_window(shown_at(ball, session.world.ledger).center)
  faces.draw(edit pass, ball, layers, center, layout.pixels_per_cell() * layout.openness, light)
  journey.draw_thread(edit pass, ball, session.slicer.bead, layout, light)
}
