// One person's visit: the world, their hand in it, and how it's laid out in their window.
import shading { Vec2, smoothstep, vec2 }
import ./hand { Hand, Tool }
import ./layout { Layout }
import ./pointer { Pointer, Press, Tapped }
import ./slicer { Slicer }
import ./snowman { Skyline, disc_of, skyline_of }
import ./steering { Steering }
import ./target { Target }
import ./weather { Season }
import ./world { World }
import ./yard { Yard }

// What the page can ask for. Places are in CSS pixels. `steer` has the sum of the arrows that are
// down, or none if there are none.
pub type Request =
  | point(Vec2)
  | press(Vec2)
  | release
  | steer(Vec2?)
  | shift(is_down: Bool)
  | leave_ball
  | choose(Tool)
  | undo
  | toggle_slice
  | click_slice_button
  | close_slice
  | begin(Season)

// The children are already at work in the first picture.
const head_start_steps = 9 * 60

pub type Session {
  pub readonly world: World,
  pub readonly hand: Hand,
  pub readonly slicer: Slicer = Slicer(),
  pub readonly pointer: Pointer = Pointer(),
  pub readonly is_shift_down: Bool = false,
  pub window: Vec2,
  skyline: Skyline = Skyline {},
  steering: Steering = :idle,
}

pub fn Session.new(window: Vec2, seed: Int) -> Session {
  var world = World(Yard.shaped_for(window.x / window.y), seed)
  world.let_children_in()
  for _ in 0..head_start_steps { world.step() }
  hand = Hand(at: world.yard.size() * vec2(0.5, 0.85))
  Session { world, hand, window }
}

pub fn Session.layout(self) -> Layout {
  Layout {
    window: @window,
    yard: @world.yard,
    openness: smoothstep(0, 1, @slicer.openness),
    skyline: @skyline,
  }.clear_of(@world.balls.map(ball => disc_of(ball, @world.ledger)))
}

pub fn Session.handle(edit self, request: Request) {
  if request is not (:point(_) | :release | :steer(_) | :shift(_)) { @hand.refusal = none }
  match request {
    :point(at) => @point(at)
    :press(at) => @press(at)
    :release => @release()
    :steer(toward) => @steer(toward)
    :shift(is_down) => @is_shift_down = is_down
    :leave_ball => @hand.leave_ball(edit @world)
    :choose(tool) => @hand.choose(edit @world, tool)
    :undo => @hand.undo(edit @world)
    :toggle_slice => @toggle_slice()
    :click_slice_button => @click_slice_button()
    :close_slice => @slicer.close()
    :begin(season) => @world.begin(season)
  }

  if @is_play(request) { @world.prolong_winter() }
}

fn Session.is_play(self, request: Request) -> Bool {
  match request {
    :point(_) => @slicer.is_open and @place_on_slice(@pointer.at) is not none
    :steer(_) | :shift(_) => @steering != :idle
    else => true
  }
}

fn Session.toggle_slice(edit self) {
  if @slicer.is_open { @slicer.close() } else { @slicer.open(@slicer.ball) }
}

pub fn Session.step(edit self) {
  @follow_arrows()
  @hand.step(edit @world)
  @world.step()
  reached = if @is_shift_down { @world.ball_under(@hand.at) } else { none }
  @slicer.step(@world, @hand.ball(@world) else reached, @place_on_slice(@pointer.at))
  @pointer.step()

  // The yard mustn't slide under a hand that's at work.
  if not @hand.is_pressed { @follow_snowmen() }
}

fn Session.follow_snowmen(edit self) {
  wanted = skyline_of(@world.balls, @world.ledger) else Skyline { ..@skyline, weight: 0 }

  // Easing from rows that no snowman stands in would nudge the view for nothing.
  if @skyline.weight < 0.001 { @skyline = Skyline { ..wanted, weight: 0 } }
  @skyline += (wanted - @skyline) * 0.1
}

// ## The pointer

// `Press` says what each kind of press does, and `Pointer` keeps track of which one it is.
fn Session.press(edit self, at: Vec2) {
  press = if @is_second_tap(:canvas(at)) { Press.second_tap } else { @take_hold(at) }
  @pointer.begin(press, at)
}

fn Session.point(edit self, at: Vec2) {
  if @pointer.false_second_tap(at) is some(start) {
    press = @take_hold(start)
    @pointer.begin(press, start)
  }

  @pointer.move_to(at)
  if @pointer.leads_hand() { @hand.at = @layout().to_yard(at) }
}

fn Session.release(edit self) {
  press = @pointer.release()
  if press == :tap_in_yard { @slicer.open(@hand.ball(@world)) }
  if press != :second_tap { @hand.release(edit @world) }
}

fn Session.click_slice_button(edit self) {
  if @is_second_tap(:slice_button) { return }
  @toggle_slice()
  @pointer.remember(:slice_button)
}

fn Session.is_second_tap(self, tapped: Tapped) -> Bool {
  @slicer.is_open and @pointer.would_repeat(tapped)
}

// Presses on whatever is at this pixel, and returns the kind of press that this begins.
fn Session.take_hold(edit self, at: Vec2) -> Press {
  @hand.at = @layout().to_yard(at)
  if @place_on_slice(at) is not none {
    @slicer.open(@slicer.ball)
    return :tap_on_plate
  }

  to_roll = if @hand.tool == :roll { @world.ball_under(@hand.at) } else { none }
  if @world.ball(to_roll) is some(ball) and @world.ledger.is_lone(ball.spiral) {
    @hand.hold_still(ball)
  }

  @hand.press(edit @world)
  if to_roll is not none or @hand.aim is not none { :tap_in_yard } else { :drag }
}

// Where a pixel is, in cells from the center of the slice, if it's on the plate and no snowman is
// in front of that.
fn Session.place_on_slice(self, at: Vec2) -> Vec2? {
  ball = try @world.ball(@slicer.ball)
  plate = @layout().plate()
  if not plate.has(at) or @is_on_snowman(at) { return none }
  (at - plate.center) / @layout().slice_scale(ball.radius)
}

fn Session.is_on_snowman(self, at: Vec2) -> Bool {
  number = Target.under(@world, @layout().to_yard(at))?.ball_number() else return false
  @world.ledger.is_in_snowman(number)
}

// ## The arrows

fn Session.steer(edit self, arrows: Vec2?) {
  was_steering = @steering != :idle
  @steering = @steering.after(arrows, @hand.tool)
  if was_steering and @steering == :idle { @hand.release(edit @world) }
}

// With Shift, the hand moves without touching anything.
fn Session.follow_arrows(edit self) {
  :toward(heading) = @steering else return
  if @is_shift_down { @hand.reach(edit @world, heading) } else { @hand.steer(edit @world, heading) }
}
