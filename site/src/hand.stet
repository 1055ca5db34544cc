// What the player does in the yard.
import shading { Vec2, vec2 }
import ./world { World }

// `held` is the number of the ball that's being pushed, and `heading` is the way it was last
// pushed.
pub type Hand {
  pub at: Vec2 = Vec2.zero(),
  pub readonly is_pressed: Bool = false,
  pub readonly held: Size? = none,
  pub readonly heading: Vec2 = vec2(0, -1),
}

pub fn Hand.new() -> Hand { Hand {} }

// A quick tap may be over before the next step, so a press acts at once.
pub fn Hand.press(edit self, edit world: World) {
  @is_pressed = true
  @step(edit world)
}

pub fn Hand.release(edit self) { (@is_pressed, @held) = (false, none) }

pub fn Hand.step(edit self, edit world: World) {
  if not @is_pressed { return }
  world.prolong_winter()
  @roll(edit world)
}

// An empty hand takes the ball that's under it, or else tries to pack a new one.
fn Hand.roll(edit self, edit world: World) {
  if world.ball(@held) is none { @held = world.ball_under(@at) }
  if @held is none { @held = world.pack(@at) }
  ball = world.ball(@held) else return
  (number, toward) = (ball.spiral, @at - ball.at)
  @heading = (@heading + toward * 0.04).normalize() else @heading
  world.push(number, toward * 6)
}
