// Draws one frame, from the ground up.
import browser
import graphics { Frame, RenderPass }
import shading { Camera2d, Vec2 }
import ../session { Session }
import ./balls
import ./canopy
import ./evening
import ./faces
import ./flowers
import ./ground
import ./journey
import ./light { Light, backdrop }
import ./meltwater
import ./people
import ./scenery { Scenery }
import ./things

pub fn draw(canvas: HTMLCanvasElement, session: Session, scenery: Scenery) {
  (world, layout) = (session.world, session.layout())
  var frame = Frame.new(canvas)
  camera = layout.yard_camera()

  // The shaders' clock starts again each hour, since an F32 can't time a long visit finely.
  light = Light(world.mood.dusk, F32(world.time.floor_mod(3600)), camera.size.y / F32(frame.height))
  stains = meltwater.paint_stains(edit frame, world, scenery.detail)
  daylight = Light(0, light.time, layout.window.y / F32(frame.height))
  frame.render_to_screen(backdrop, (edit pass) => {
    pass.camera = camera
    ground.draw(edit pass, world, stains, scenery, light)
    meltwater.draw_puddles(edit pass, world, light)
    flowers.draw(edit pass, world, light)
    things.draw(edit pass, things.on_lawn(world), light)
    balls.draw(edit pass, world, light)
    people.draw_children(edit pass, world.children, light)
    things.draw(edit pass, people.mittens(session.hand, world, session.is_lifted), light)
    canopy.draw(edit pass, scenery, world.mood.frost, light)
    evening.draw(edit pass, world.yard, world.mood.dusk, light.time)

    pass.camera = Camera2d { top_left: Vec2.zero(), size: layout.window }
    draw_slice(edit pass, session, daylight)
  })
}

fn draw_slice(edit pass: RenderPass, session: Session, light: Light) {
  ball = session.world.ball(session.slicer.ball) else return
  (layout, layers) = (session.layout(), session.world.ledger.spirals[ball.spiral].layers)
  if layout.openness > 0 {
    journey.draw_path(edit pass, ball, layers, layout, light)

    // The ball in the yard is cut open too.
    scale = layout.pixels_per_cell() * layout.openness
    faces.draw(edit pass, ball, layers, layout.to_window(ball.at), scale, light)
  }

  faces.draw_plate(edit pass, layout.plate(), light)
  faces.draw(edit pass, ball, layers, layout.plate().center, layout.slice_scale(ball.radius), light)
  if layout.openness > 0 {
    journey.draw_thread(edit pass, ball, session.slicer.bead, layout, light)
  }
}
