// What the player does in the yard.
import shading { Vec2, vec2 }
import ./ball { Ball }
import ./refusal { Refusal }
import ./rules/cell { Paint }
import ./snowman { skyline_of }
import ./target { Target }
import ./world { World }

// The arrow keys move an empty hand this many cells at each step.
const key_stride: F32 = 0.6

pub type Tool = roll | build | scatter | pour(Paint)

// `held` is the number of the ball that's being pushed, and `heading` is the way it was last
// pushed. `aim` is what a press with Build will pick up once it moves, and `refusal` is why the
// last drag with Build, or Undo, didn't do what was asked.
pub type Hand {
  pub readonly tool: Tool = :roll,
  pub at: Vec2,
  pub readonly is_pressed: Bool = false,
  pub readonly held: Size? = none,
  pub readonly heading: Vec2 = vec2(0, -1),
  pub readonly aim: Target? = none,
  pub refusal: Refusal? = none,
  last_held: Size? = none,
  last_at: Vec2 = Vec2.zero(),
  steps_pressed: Size = 0,
  handfuls: Size = 0,
}
  // Only a hand that's rolling holds a ball.
  claim @held is none or @tool == :roll

pub fn Hand.new(at: Vec2 = Vec2.zero()) -> Hand { Hand { at } }

// The ball that's being pushed, pressed or carried.
pub fn Hand.ball(self, world: World) -> Size? {
  if world.ledger.load is :ball(number) { number } else { @held else @aim?.ball_number() }
}

pub fn Hand.choose(edit self, edit world: World, tool: Tool) {
  if tool != :roll { @let_go() }
  if tool != :build { @put_down(edit world) }
  @tool = tool
}

// Another ball may be shown over this one's middle, so the hand takes it before it goes there.
pub fn Hand.hold_still(edit self, ball: Ball) {
  require @tool == :roll

  (@held, @at) = (@held else ball.spiral, ball.at)
}

// A quick tap may be over before the next step, so a press acts at once.
pub fn Hand.press(edit self, edit world: World) {
  (@is_pressed, @last_at, @steps_pressed) = (true, @at, 0)
  @refusal = none
  if @tool == :build and world.ledger.load == :nothing { @aim = Target.under(world, @at) }
  @step(edit world)
}

pub fn Hand.release(edit self, edit world: World) {
  if @is_pressed and @tool == :scatter { @handfuls += 1 }
  @is_pressed = false
  @let_go()
  @put_down(edit world)
}

fn Hand.let_go(edit self) { @last_held = @held.take() else @last_held }

// The arrow keys keep the hand just ahead of the ball that it had last, or else move it at about
// the same speed.
pub fn Hand.steer(edit self, edit world: World, toward: Vec2) {
  if not @is_pressed and @tool == :roll { @held = @last_held }

  // Build takes what's under the hand before it moves.
  if not @is_pressed and @tool == :build { @press(edit world) }
  ahead = if world.ball(@held) is some(ball) and world.ledger.is_lone(ball.spiral) {
    ball.at + toward * 7
  } else {
    @at + toward * key_stride
  }

  @at = within_reach(world, ahead)
  if not @is_pressed { @press(edit world) }
}

// Moves without touching anything, so that the arrow keys can begin again somewhere else.
pub fn Hand.reach(edit self, edit world: World, toward: Vec2) {
  @release(edit world)
  @last_held = none
  @at = within_reach(world, @at + toward * key_stride)
}

// The keys keep the hand on the lawn, except to follow a snowman up over the hedge.
fn within_reach(world: World, at: Vec2) -> Vec2 {
  highest = min(skyline_of(world.balls, world.ledger)?.top else 0, 0)
  at.max(vec2(0, highest)).min(world.yard.size())
}

// Steps aside from the last ball, so that the arrow keys start a new one.
pub fn Hand.leave_ball(edit self, edit world: World) {
  @release(edit world)
  if world.ball(@last_held.take()) is some(ball) {
    @at = ball.at + (world.yard.size() / 2 - ball.at).normalize_or_zero() * (ball.radius + 12)
  }
}

pub fn Hand.step(edit self, edit world: World) {
  // The number of a ball that has melted will be given to another.
  if world.ball(@last_held) is none { @last_held = none }
  if @last_held is some(number) and world.ledger.is_in_snowman(number) { @last_held = none }
  if not @is_pressed { return }
  world.prolong_winter()
  match @tool {
    :roll => @roll(edit world)
    :build => @carry(edit world)
    :scatter => if @steps_pressed % 3 == 0 { world.sprinkle(@at, @handfuls) }
    :pour(paint) => @pour(edit world, paint)
  }

  @last_at = @at
  @steps_pressed += 1
}

// Paint falls all along the way that the hand has come, so that a quick stroke has no gaps.
fn Hand.pour(self, edit world: World, paint: Paint) {
  drops = ((@at - @last_at).length() / 2).to_int_clamped(1, 500)
  for k in 1..=drops { world.pour(paint, @last_at.mix(@at, F32(k) / F32(drops))) }
}

// An empty hand takes the ball that's under it.
fn Hand.ball_to_roll(self, world: World) -> Size? {
  if world.ball(@held) is none { world.ball_under(@at) } else { @held }
}

// With no ball to roll, it tries to pack a new one.
fn Hand.roll(edit self, edit world: World) {
  proved require @tool == :roll

  @held = @ball_to_roll(world)
  if @held is none { @held = world.pack(@at) }
  ball = world.ball(@held) else return
  (number, toward) = (ball.spiral, @at - ball.at)
  @heading = (@heading + toward * 0.04).normalize() else @heading
  world.push(number, toward * 6)
}

fn Hand.carry(edit self, edit world: World) {
  if @aim?.is_there(world) == false { @aim = none }
  if @at != @last_at and @aim.take() is some(taken) {
    @refusal = none
    match taken {
      :worn(number, layer) => world.take_off(number, layer)
      :ball(number) => @refusal = world.lift(number).map(why => Refusal.stacking(why))
      :lying(cell, position) => world.pick_up(cell, position)
    }
  }

  world.carry(@at)
}

// A quick drag may have begun since the last step, so this first catches up with it.
pub fn Hand.undo(edit self, edit world: World) {
  @carry(edit world)
  undone = world.undo()
  @refusal = undone.refusal
  if @refusal is not none { return }

  // What was about to be picked up may have left.
  if @aim is not none { @aim = Target.under(world, @at) }

  // A ball that Undo has moved or set free would roll straight to the pointer.
  if @tool == :roll and @ball_to_roll(world) is some(number) and undone.disturbed.has(number) {
    @release(edit world)
  }
}

// A quick drag may be over before the next step, so this first catches up with it.
fn Hand.put_down(edit self, edit world: World) {
  @carry(edit world)
  @aim = none
  @refusal = world.put_down(@at) else @refusal
}
