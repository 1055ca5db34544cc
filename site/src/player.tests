// Someone who plays on the real page and looks at its picture, for app.tests. Every place and
// length is in cells from the lawn's top left corner, and only `Player.pixel` turns one into
// pixels.
import math { tau }
import shading { Vec2, direction, vec2 }
import test_tabs { BrowserTab, TestColor, css, open_blank_tab, wait }
import ./disc { Disc }
import ./layout { Layout }
import ./paint { first_place }
import ./snowman { Skyline, perched }
import ./yard { Yard }

// How far an arrow key moves the hand in one frame of a test's tab.
const frame_stride: F32 = 3.6

// `layout` and `hand` are what the player takes the page's to be.
pub data Player { tab: BrowserTab, layout: Layout, hand: Vec2 = Vec2.zero() }

// Opens a new yard. Drawing is slow, so after the first picture it's off until the player looks.
pub fn Player.new(width: Int = 800, height: Int = 500, has_touch: Bool = false) -> Player {
  (tab, window) = (open_blank_tab(), vec2(F32(width), F32(height)))
  if has_touch { tab.add_touch_screen() }
  tab.add_gpu()
  tab.resize(width, height)
  tab.set_frame_rate(10)
  tab.visit("/")
  wait(300ms)
  tab.set_gpu_drawing(false)
  Player { tab, layout: Layout { window, yard: Yard.shaped_for(window.x / window.y), openness: 0 } }
}

pub fn Player.resize(edit self, width: Int, height: Int) {
  @tab.resize(width, height)
  @layout.window = vec2(F32(width), F32(height))
  wait(200ms)
}

// Waits while the yard slides aside for a slice that has just been asked for.
pub fn Player.let_slice_open(edit self) {
  wait(1s)
  @layout.openness = 1
}

// ## Places

fn Player.pixel(self, at: Vec2) -> (F64, F64) {
  pixel = @layout.to_window(at)
  (F64(pixel.x), F64(pixel.y))
}

// The part of the yard that the plate is in front of.
pub fn Player.plate(self) -> Disc {
  plate = @layout.plate()
  Disc { center: @layout.to_yard(plate.center), radius: plate.radius / @layout.pixels_per_cell() }
}

// A place that's this far along the lawn, and this far in from its long, sunny side.
pub fn Player.place(self, along: F32, inward: F32) -> Vec2 {
  if @layout.window.x > @layout.window.y {
    vec2(along, 150 - inward)
  } else {
    vec2(150 - inward, along)
  }
}

// ## Playing

pub fn Player.point(edit self, at: Vec2) {
  (x, y) = @pixel(at)
  @tab.point_at(css("canvas"), x, y)
  @hand = at
}

// Drags through some places, with this pause at each but the first. One place makes a tap.
pub fn Player.drag(edit self, places: [Vec2], pause: Duration = 100ms, lets_go: Bool = true) {
  for k, at in places {
    @point(at)
    if k == 0 { @tab.pointer_down() } else { wait(pause) }
  }

  if lets_go { @tab.pointer_up() }
  wait(100ms)
}

pub fn Player.touch(self, at: Vec2, finger: Int = 1) {
  (x, y) = @pixel(at)
  @tab.finger_down(css("canvas"), x, y, finger: finger)
}

pub fn Player.slide_finger(self, to: Vec2) {
  (x, y) = @pixel(to)
  @tab.finger_move(css("canvas"), x, y)
}

// Goes across and then up or down, with an arrow key down all the way.
pub fn Player.steer_to(edit self, goal: Vec2) {
  frames = ((goal - @hand) / frame_stride).map(part => part.round())
  (across, down) =
    (if frames.x < 0 { "left" } else { "right" }, if frames.y < 0 { "up" } else { "down" })
  @tab.key_down(across)
  wait(100ms * frames.x.abs().to_int_clamped())
  @tab.key_down(down)
  @tab.key_up(across)
  wait(100ms * frames.y.abs().to_int_clamped())
  @tab.key_up(down)
  @hand += frames * frame_stride
}

pub fn Player.reach_for(edit self, goal: Vec2) {
  @tab.key_down("shift")
  @steer_to(goal)
  wait(100ms)
  @tab.key_up("shift")
}

// Slices a ball by the keys, and returns its caption's two lines.
pub fn Player.read_slice(edit self, at: Vec2) -> List<Text> {
  @reach_for(at)
  @tab.press("c")
  wait(1100ms)
  caption = @tab.texts(css(".caption h2, .caption p"))
  @tab.press("escape")
  wait(700ms)
  caption
}

// ## Looking

// Draws the picture that the methods below read, and may save it in tmp/screenshots.
pub fn Player.look(self, save_as: Str? = none) {
  @tab.set_gpu_drawing(true)
  wait(200ms)
  if save_as is some(name) { @tab.screenshot(name) }
  @tab.set_gpu_drawing(false)
}

pub fn Player.color(self, at: Vec2) -> TestColor {
  (x, y) = @pixel(at)
  @tab.color_at(css("canvas"), x, y)
}

// Whether a color shows within a cell of this place.
pub fn Player.sees(self, at: Vec2, passes: fn(TestColor) -> Bool) -> Bool {
  square_around(at, 0.8).any(place => passes(@color(place)))
}

// How many of 25 points in a square around a place have a color that passes the test.
pub fn Player.count_near(self, at: Vec2, reach: F32, passes: fn(TestColor) -> Bool) -> Int {
  square_around(at, reach).count(place => passes(@color(place)))
}

fn square_around(at: Vec2, reach: F32) -> List<Vec2> {
  List.filled_by(25, k => at + vec2(F32(k % 5 - 2), F32(k / 5 - 2)) * (reach / 2))
}

// The colors of this many points on a line, from one end to the other.
pub fn Player.along(self, from: Vec2, to: Vec2, count: Size) -> List<TestColor> {
  List.filled_by(count, k => @color(from.mix(to, F32(k) / F32(count - 1))))
}

// The colors of 60 points on a circle.
pub fn Player.around(self, center: Vec2, radius: F32) -> List<TestColor> {
  List.filled_by(60, k => @color(center + direction(F32(k) / 60 * tau) * radius))
}

// ## Getting ready for a snowman

// The children let go when it snows, and start no more balls once there are six.
pub fn Player.retire_children(edit self) {
  for k in 0..4 { @drag([@place(244, 110 + F32(k) * 9)]) }
  @tab.press("s")
  wait(16s)
}

// Where the parts wait, along the hedge.
pub data Store { balls: List<Vec2>, pot: Vec2, pebbles: Vec2, twigs: Vec2, carrots: Vec2 }

pub fn Player.lay_in_store(edit self) -> Store {
  store = Store {
    balls: [80, 105, 125].map(along => @place(F32(along), 138)),
    pot: @place(140, 144),
    pebbles: @place(160, 144),
    twigs: @place(222, 144),
    carrots: @place(200, 144),
  }

  @tab.press("b")
  @drag([first_place(:lemon) * @layout.yard.size(), store.pot])
  for k, path in [
    [@place(12, 13), @place(165, 13), @place(165, 100)],
    [@place(12, 34), @place(70, 34), @place(140, 34)],
    [@place(244, 60), @place(244, 80), @place(244, 100)],
  ] {
    @tab.press("r")
    @drag(path, pause: 3s)
    @tab.press("b")
    @drag([path[2], store.balls[k]])
  }

  @tab.press("l")
  unwanted = @place(50, 144)
  for heap in [unwanted, store.pebbles, unwanted, unwanted, unwanted, store.twigs, store.carrots] {
    @drag([heap, heap], pause: 500ms)
  }

  store
}

// Where the balls of a snowman should be shown, once the view has made room for it.
pub fn Player.find_snowman(edit self, foot: Vec2, radii: [F32]) -> List<Disc> {
  var discs: List<Disc> = [
    Disc { center: @layout.yard.keep_inside(foot, radii[0]), radius: radii[0] },
  ]
  for k in 1..radii.size { discs.push(perched(discs[k - 1], radii[k])) }
  top = discs[radii.size - 1]
  @layout.skyline = Skyline {
    top: top.center.y - top.radius - 11,
    bottom: discs[0].center.y + radii[0],
    weight: 1,
  }

  wait(1500ms)
  discs
}
