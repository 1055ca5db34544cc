// One person's visit: the world, their hand in it, and how it's laid out in their window.
import shading { Vec2, smoothstep, vec2 }
import ./hand { Hand, Tool }
import ./layout { Layout, Skyline }
import ./slicer { Slicer }
import ./snowman { disc_of, skyline_of }
import ./target { Target }
import ./weather { Season }
import ./world { World }
import ./yard { Yard }

// What the page can ask for. Places are in CSS pixels. `steer` has the sum of the arrows that are
// down, or none if there are none.
pub type Request =
  | point(Vec2)
  | press(Vec2)
  | release
  | steer(Vec2?)
  | lift(Bool)
  | leave_ball
  | choose(Tool)
  | undo
  | toggle_slice
  | click_slice_button
  | close_slice
  | begin(Season)

// A press that strays no more than this many pixels is a tap.
const tap_slack = 6

// A second tap follows within this many steps, and a finger lands it within this many pixels.
const double_tap_steps = 30
const double_tap_slack = 16

// A press that opens a slice, or is the `second` half of a double tap. Each place is where it
// began.
type Tap = on_ball(Vec2) | on_plate | second(Vec2)

// A tap that opened the slice this many steps ago. It has no place if it was on the Slice button.
data Opening { at: Vec2?, steps: Size = 0 }

// The children are already at work in the first picture.
const head_start_steps = 9 * 60

// While the hand `is_lifted`, the arrow keys move it without pressing. `tap` lasts until the
// pointer is let go or strays, and `opening` for as long as a second tap could follow it.
pub type Session {
  pub readonly world: World,
  pub readonly hand: Hand,
  pub readonly slicer: Slicer = Slicer(),
  pub readonly is_lifted: Bool = false,
  pub window: Vec2,
  skyline: Skyline = Skyline {},
  pointer: Vec2 = Vec2.zero(),
  tap: Tap? = none,
  opening: Opening? = none,
  steering: Vec2? = none,
}

pub fn Session.new(window: Vec2, seed: Int) -> Session {
  var world = World(Yard.shaped_for(window.x / window.y), seed)
  world.let_children_in()
  for _ in 0..head_start_steps { world.step() }
  hand = Hand(at: world.yard.size() * vec2(0.5, 0.85))
  Session { world, hand, window }
}

pub fn Session.layout(self) -> Layout {
  Layout {
    window: @window,
    yard: @world.yard,
    openness: smoothstep(0, 1, @slicer.openness),
    skyline: @skyline,
  }.clear_of(@world.balls.map(ball => disc_of(ball, @world.ledger)))
}

pub fn Session.handle(edit self, request: Request) {
  if request is not (:point(_) | :release | :steer(_) | :lift(_)) { @hand.refusal = none }
  match request {
    :point(at) => @point(at)
    :press(at) => @press(at)
    :release => @release()
    :steer(toward) => @steer(toward)
    :lift(is_lifted) => @is_lifted = is_lifted
    :leave_ball => @hand.leave_ball(edit @world)
    :choose(tool) => @hand.choose(edit @world, tool)
    :undo => @hand.undo(edit @world)
    :toggle_slice => @toggle_slice()
    :click_slice_button => if not @is_second_tap(none) {
      @toggle_slice()
      @opening = Opening { at: none }
    }
    :close_slice => @slicer.close()
    :begin(season) => @world.begin(season)
  }

  if @is_play(request) { @world.prolong_winter() }
}

fn Session.is_play(self, request: Request) -> Bool {
  match request {
    :point(_) => @slicer.is_open and @pointer_on_slice() is not none
    :steer(_) | :lift(_) => @steering is not none
    else => true
  }
}

fn Session.toggle_slice(edit self) {
  if @slicer.is_open { @slicer.close() } else { @slicer.open(@slicer.ball) }
}

// Whether a tap is under way, or a second one could follow.
pub fn Session.is_tapping(self) -> Bool { @tap is not none or @opening is not none }

fn Session.is_second_tap(self, at: Vec2?) -> Bool {
  first = @opening else return false
  @slicer.is_open and match (first.at, at) {
    (some(before), some(now)) => (now - before).length() <= double_tap_slack
    else => first.at == at
  }
}

fn Session.point(edit self, at: Vec2) {
  // What looked like a second tap has turned out to be a drag.
  if @tap is some(:second(start)) and (at - start).length() > double_tap_slack { @take_hold(start) }
  @pointer = at
  if @tap is some(:on_ball(start)) and (at - start).length() > tap_slack { @tap = none }
  if @tap is none | some(:on_plate) { @hand.at = @layout().to_yard(at) }
}

// The yard slides aside as a slice opens, so a second tap would land on something else.
fn Session.press(edit self, at: Vec2) {
  if @is_second_tap(at) { (@pointer, @tap) = (at, :second(at)) } else { @take_hold(at) }
}

fn Session.take_hold(edit self, at: Vec2) {
  (@pointer, @tap, @hand.at) = (at, none, @layout().to_yard(at))
  if @pointer_on_slice() is not none {
    @slicer.open(@slicer.ball)
    @tap = :on_plate
  } else {
    // Until a tap becomes a drag, the hand holds the ball where it is.
    if @hand.tool == :roll and @world.ball(@world.ball_under(@hand.at)) is some(tapped) {
      @tap = :on_ball(at)
      if @world.ledger.is_lone(tapped.spiral) { @hand.hold_still(tapped) }
    }

    @hand.press(edit @world)
    if @hand.aim is not none { @tap = :on_ball(at) }
  }
}

fn Session.release(edit self) {
  tap = @tap.take()
  if tap is some(:second(_)) { return }
  if tap is some(:on_ball(_)) { @slicer.open(@hand.ball(@world)) }
  if tap is not none { @opening = Opening { at: @pointer } }
  @hand.release(edit @world)
}

// Arrows that cancel each other keep a carry going, but let go with any other tool.
fn Session.steer(edit self, arrows: Vec2?) {
  was_steering = @steering is not none
  is_paused = was_steering and arrows == Vec2.zero() and @hand.tool == :build
  @steering = if is_paused { arrows } else { arrows?.normalize() }
  if was_steering and @steering is none { @hand.release(edit @world) }
}

// Where the pointer is, in cells from the center of the slice, if it's on the plate and no snowman
// is in front of that.
fn Session.pointer_on_slice(self) -> Vec2? {
  ball = try @world.ball(@slicer.ball)
  plate = @layout().plate()
  if not plate.has(@pointer) or @is_pointing_at_snowman() { return none }
  (@pointer - plate.center) / @layout().slice_scale(ball.radius)
}

fn Session.is_pointing_at_snowman(self) -> Bool {
  number = Target.under(@world, @layout().to_yard(@pointer))?.ball_number() else return false
  @world.ledger.is_in_snowman(number)
}

pub fn Session.step(edit self) {
  if @steering is some(toward) and toward != Vec2.zero() {
    if @is_lifted { @hand.reach(edit @world, toward) } else { @hand.steer(edit @world, toward) }
  }

  @hand.step(edit @world)
  @world.step()
  reached = if @is_lifted { @world.ball_under(@hand.at) } else { none }
  @slicer.step(@world, @hand.ball(@world) else reached, @pointer_on_slice())
  if edit @opening is some(opening) { opening.steps += 1 }
  if (@opening?.steps else 0) > double_tap_steps { @opening = none }

  // The yard mustn't slide under a hand that's at work.
  if not @hand.is_pressed { @follow_snowmen() }
}

fn Session.follow_snowmen(edit self) {
  wanted = skyline_of(@world.balls, @world.ledger) else Skyline { ..@skyline, weight: 0 }

  // Easing from rows that no snowman stands in would nudge the view for nothing.
  if @skyline.weight < 0.001 { @skyline = Skyline { ..wanted, weight: 0 } }
  @skyline += (wanted - @skyline) * 0.1
}
