// Draws one frame, from the ground up.
import browser
import graphics { Frame }
import ../session { Session }
import ./balls
import ./canopy
import ./ground
import ./light { Light, backdrop }
import ./meltwater
import ./people
import ./scenery { Scenery }
import ./things

pub fn draw(canvas: HTMLCanvasElement, session: Session, scenery: Scenery) {
  (world, layout) = (session.world, session.layout())
  var frame = Frame.new(canvas)
  camera = layout.yard_camera()

  // The shaders' clock starts again each hour, since an F32 can't time a long visit finely.
  light = Light(world.mood.dusk, F32(world.time.floor_mod(3600)), camera.size.y / F32(frame.height))
  stains = meltwater.paint_stains(edit frame, world, scenery.detail)
  frame.render_to_screen(backdrop, (edit pass) => {
    pass.camera = camera
    ground.draw(edit pass, world, stains, scenery, light)
    meltwater.draw_puddles(edit pass, world, light)
    things.draw(edit pass, things.on_lawn(world), light)
    balls.draw(edit pass, world, light)
    things.draw(edit pass, people.mittens(session.hand, world), light)
    canopy.draw(edit pass, scenery, world.mood.frost, light)
  })
}
