// Which ball is shown cut open.
import ./weather { step_seconds }
import ./world { World }

// Once a ball has stood still for this many seconds, one that's rolling takes its place.
const patience: F32 = 10

pub type Slicer { pub readonly ball: Size? = none, idle_seconds: F32 = 0 }

pub fn Slicer.new() -> Slicer { Slicer {} }

// `held` is the ball that the player is pushing, which always comes first.
pub fn Slicer.step(edit self, world: World, held: Size?) { @choose_ball(world, held) }

fn Slicer.choose_ball(edit self, world: World, held: Size?) {
  @ball = held else @ball
  shown = world.ball(@ball) else {
    @ball = world.balls.max_by(ball => ball.radius)?.spiral
    return
  }

  @idle_seconds = if held is not none or shown.is_rolling() {
    0
  } else {
    @idle_seconds + step_seconds
  }

  if @idle_seconds > patience {
    @ball = world.balls.first_where(ball => ball.is_rolling())?.spiral else @ball
  }
}
