// One person's visit: the world, their hand in it, and how it's laid out in their window.
import shading { Vec2, smoothstep, vec2 }
import ./hand { Hand, Tool }
import ./layout { Layout, Skyline }
import ./slicer { Slicer }
import ./snowman { disc_of, skyline_of }
import ./target { Target }
import ./weather { Season }
import ./world { World }
import ./yard { Yard }

// What the page can ask for. Places are in CSS pixels.
pub type Request =
  | point(Vec2)
  | press(Vec2)
  | release
  | steer(Vec2)
  | lift(Bool)
  | leave_ball
  | choose(Tool)
  | undo
  | toggle_slice
  | close_slice
  | begin(Season)

// A press that strays no more than this many pixels is a tap.
const tap_slack = 6

// The children are already at work in the first picture.
const head_start_steps = 9 * 60

// While the hand `is_lifted`, the arrow keys move it without pressing. `tap` is where a ball was
// pressed, until the pointer strays from there.
pub type Session {
  pub readonly world: World,
  pub readonly hand: Hand,
  pub readonly slicer: Slicer = Slicer(),
  pub readonly is_lifted: Bool = false,
  pub window: Vec2,
  skyline: Skyline = Skyline {},
  pointer: Vec2 = Vec2.zero(),
  tap: Vec2? = none,
  steering: Vec2? = none,
}

pub fn Session.new(window: Vec2, seed: Int) -> Session {
  var world = World(Yard.shaped_for(window.x / window.y), seed)
  world.let_children_in()
  for _ in 0..head_start_steps { world.step() }
  hand = Hand(at: world.yard.size() * vec2(0.5, 0.85))
  Session { world, hand, window }
}

pub fn Session.layout(self) -> Layout {
  Layout {
    window: @window,
    yard: @world.yard,
    openness: smoothstep(0, 1, @slicer.openness),
    skyline: @skyline,
  }.clear_of(@world.balls.map(ball => disc_of(ball, @world.ledger)))
}

pub fn Session.handle(edit self, request: Request) {
  if request is not (:point(_) | :release | :steer(_) | :lift(_)) { @hand.refusal = none }
  match request {
    :point(at) => @point(at)
    :press(at) => @press(at)
    :release => @release()
    :steer(toward) => @steer(toward)
    :lift(is_lifted) => @is_lifted = is_lifted
    :leave_ball => @hand.leave_ball(edit @world)
    :choose(tool) => @hand.choose(edit @world, tool)
    :undo => @hand.undo(edit @world)
    :toggle_slice => if @slicer.is_open { @slicer.close() } else { @slicer.open(@slicer.ball) }
    :close_slice => @slicer.close()
    :begin(season) => @world.begin(season)
  }

  if @is_play(request) { @world.prolong_winter() }
}

fn Session.is_play(self, request: Request) -> Bool {
  match request {
    :point(_) => @slicer.is_open and @pointer_on_slice() is not none
    :steer(_) | :lift(_) => @steering is not none
    else => true
  }
}

fn Session.point(edit self, at: Vec2) {
  @pointer = at
  if @tap is some(start) and (at - start).length() > tap_slack { @tap = none }
  if @tap is none { @hand.at = @layout().to_yard(at) }
}

fn Session.press(edit self, at: Vec2) {
  @point(at)
  if @pointer_on_slice() is not none {
    @slicer.open(@slicer.ball)
  } else {
    // Until a tap becomes a drag, the hand holds the ball where it is.
    if @hand.tool == :roll and @world.ball(@world.ball_under(@hand.at)) is some(tapped) {
      @tap = at
      if @world.ledger.is_lone(tapped.spiral) { @hand.hold_still(tapped) }
    }

    @hand.press(edit @world)
    if @hand.aim is not none { @tap = at }
  }
}

fn Session.release(edit self) {
  if @tap.take() is not none { @slicer.open(@hand.ball(@world)) }
  @hand.release(edit @world)
}

fn Session.steer(edit self, toward: Vec2) {
  was_steering = replace(edit @steering, toward.normalize()) is not none
  if was_steering and @steering is none { @hand.release(edit @world) }
}

// Where the pointer is, in cells from the center of the slice, if it's on the plate and no snowman
// is in front of that.
fn Session.pointer_on_slice(self) -> Vec2? {
  ball = try @world.ball(@slicer.ball)
  plate = @layout().plate()
  if not plate.has(@pointer) or @is_pointing_at_snowman() { return none }
  (@pointer - plate.center) / @layout().slice_scale(ball.radius)
}

fn Session.is_pointing_at_snowman(self) -> Bool {
  number = Target.under(@world, @layout().to_yard(@pointer))?.ball_number() else return false
  @world.ledger.is_in_snowman(number)
}

pub fn Session.step(edit self) {
  if @steering is some(toward) {
    if @is_lifted { @hand.reach(edit @world, toward) } else { @hand.steer(edit @world, toward) }
  }

  @hand.step(edit @world)
  @world.step()
  reached = if @is_lifted { @world.ball_under(@hand.at) } else { none }
  @slicer.step(@world, @hand.ball(@world) else reached, @pointer_on_slice())

  // The yard mustn't slide under a hand that's at work.
  if not @hand.is_pressed { @follow_snowmen() }
}

fn Session.follow_snowmen(edit self) {
  wanted = skyline_of(@world.balls, @world.ledger) else Skyline { ..@skyline, weight: 0 }

  // Easing from rows that no snowman stands in would nudge the view for nothing.
  if @skyline.weight < 0.001 { @skyline = Skyline { ..wanted, weight: 0 } }
  @skyline += (wanted - @skyline) * 0.1
}
