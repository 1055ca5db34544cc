// Which ball is shown cut open, and which point of its journey is picked out.
import math { tau }
import shading { Vec2, saturate }
import ./slice { band_width, place_of, radius_at }
import ./weather { step_seconds }
import ./world { World }

// Once a ball has stood still for this many seconds, one that's rolling takes its place.
const patience: F32 = 10

// The bead travels along the band at this many cells a second.
const bead_speed: F32 = 16

// `openness` follows `is_open` from 0 to 1, and `bead` is a point of the band.
pub type Slicer {
  pub readonly ball: Size? = none,
  pub readonly is_open: Bool = false,
  pub readonly openness: F32 = 0,
  pub readonly bead: F32 = 0,
  idle_seconds: F32 = 0,
}

pub fn Slicer.new() -> Slicer { Slicer {} }

pub fn Slicer.open(edit self, ball: Size?) {
  (@ball, @is_open, @bead) = (ball, ball is not none, 0)
}

pub fn Slicer.close(edit self) { @is_open = false }

// `held` is the ball at the player's hand, which always comes first. `pointer` is in cells
// from the center of the slice.
pub fn Slicer.step(edit self, world: World, held: Size?, pointer: Vec2?) {
  @choose_ball(world, held)
  if world.ball(@ball) is some(shown) { @move_bead(shown.radius, pointer) } else { @close() }
  @openness = saturate(@openness + step_seconds / (if @is_open { 0.7 } else { -0.5 }))
}

// The bead follows the pointer, or else retraces the journey by itself.
fn Slicer.move_bead(edit self, ball_radius: F32, pointer: Vec2?) {
  if pointer is some(at) {
    is_on_tip = (at - place_of(ball_radius)).length() <= band_width / 2
    along = if is_on_tip { min(radius_at(at), ball_radius) } else { radius_at(at) }
    @bead = (if along > ball_radius { along - band_width } else { along }).clamp(0, ball_radius)
  } else {
    @bead += bead_speed * step_seconds * band_width / (tau * max(@bead, 2))
    if @bead > ball_radius { @bead = 0 }
  }
}

fn Slicer.choose_ball(edit self, world: World, held: Size?) {
  @ball = held else @ball
  shown = world.ball(@ball) else {
    @ball = world.balls.max_by(ball => ball.radius)?.spiral
    return
  }

  @idle_seconds = if held is not none or shown.is_rolling() {
    0
  } else {
    @idle_seconds + step_seconds
  }

  if @idle_seconds > patience and not @is_open {
    @ball = world.balls.first_where(ball => ball.is_rolling())?.spiral else @ball
  }
}
