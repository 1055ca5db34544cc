import shading { vec3 }
import ./ball { Spot, radius_of }
import ./lawns { lawn }
import ./rules/cell { Thing }

fn run_through(edit world: World, season: Season) {
  expect world.weather.season == season
  deadline = world.time + 120
  while world.weather.season == season and world.time < deadline { world.step() }
}

test "left alone, the yard has balls and rings year after year, and loses nothing" {
  set_time_limit(5m)
  var world = World(lawn, each(1, 2))
  world.let_children_in()
  for _ in 0..4 {
    run_through(edit world, :winter)
    expect world.balls.count(ball => ball.radius > 8) >= 2
    expect world.children.all(child => lawn.keep_inside(child.at, -8) == child.at)
    run_through(edit world, :thaw)
    expect world.balls.is_empty() and world.thaw.stains.size > 200
    expect world.ledger.cells.sum(cell => cell.things.size) == world.ledger.scattered.size
    run_through(edit world, :spring)
    run_through(edit world, :snowfall)
    expect world.thaw.stains.is_empty() and world.thaw.slides.is_empty()
  }

  expect world.ledger.spirals.size <= 6
}

test "a child lets go of a ball that's pushed" {
  var world = World(lawn, 1)
  world.let_children_in()
  for _ in 0..60 { world.step() }
  :rolling(number, _) = world.children[0].errand else panic("the child should be rolling by now")
  world.push(number, vec2(5, 0))
  expect world.children.map(one => one.errand is :resting) == [true, false]
}

test "a ball keeps its snow until a thaw, even through a snowfall" {
  var world = World(lawn, 1)
  expect world.pack(vec2(120, 60)) == 0
  season = each(Season.snowfall, Season.winter, Season.thaw)
  packed = world.ledger.spirals[0].snow
  world.begin(season)
  for _ in 0..12 * 60 { world.step() }
  expect (world.ledger.spirals[0].snow < packed) == (season == :thaw)
}

test "the wind blows when snow ends the spring, but not when it's called for in winter" {
  var world = World(lawn, 1)
  season = each(Season.spring, Season.winter)
  world.begin(season)
  before = copy world.ledger.cells
  world.begin(:snowfall)
  expect (world.ledger.cells != before) == (season == :spring)
}

// Adds a ball of about this weight, of snow from the cells that are nearest to `source`.
pub fn add_ball(edit world: World, kilograms: Int, at: Vec2, source: Vec2? = none) -> Size {
  from = source else at
  var made = Ball { spiral: world.ledger.empty_spiral(), at }
  nearest = world.yard.cells_within(from, 90)
    .sorted_by(cell => (world.yard.center_of(cell) - from).length())
  for cell in nearest {
    if world.ledger.spirals[made.spiral].snow >= kilograms * 1000 { break }
    if not world.ledger.peel(made.spiral, cell) { continue }
    made.radius = radius_of(world.ledger.spirals[made.spiral].snow)
    made.spots.push(Spot { side: vec3(0, 0, -1), radius: made.radius, ball_at: from })
  }

  world.balls.push(made)
  made.spiral
}

// Balls of about these weights, numbered in that order, at x = 40, 80, 120 and so on.
pub fn with_balls(kilograms: [Int], ground: Yard = lawn) -> World {
  var world = World(ground, 1)
  for k, weight in kilograms {
    _ = add_ball(edit world, weight, vec2(40 + F32(k) * 40, 120))
  }

  world
}

// The balls, apart from where each was last built on, which an Undo doesn't take back.
pub fn but_for_feet(world: World) -> List<Ball> {
  world.balls.map(ball => Ball { ..ball, foot: none })
}

pub fn move_ball(edit world: World, number: Size, to: Vec2) -> Refusal? {
  expect world.lift(number) is none
  world.put_down(to)
}

// Melts one ball alone, until it has no more than this many kilograms.
pub fn melt_down(edit world: World, number: Size, kilograms: Int) {
  k = world.index_of(number)
  while world.ledger.spirals[number].snow > kilograms * 1000 {
    world.thaw.melt(edit world.balls[k], edit world.ledger, world.yard, 1)
  }

  world.balls.retain(ball => not ball.spots.is_empty())
}

// Stacks three balls, from this number up.
pub fn build_snowman(edit world: World, at: Vec2, bottom: Size = 0) {
  expect move_ball(edit world, bottom, at) is none
  foot = world.disc(bottom).center
  for k in 1..=2 { expect move_ball(edit world, bottom + k, foot) is none }
}

// Stacks new balls of about these weights, whose snow comes from along the bottom hedge.
pub fn add_snowman(edit world: World, kilograms: [Int], at: Vec2) {
  for k, weight in kilograms {
    number = add_ball(edit world, weight, at, source: vec2(220, 140))
    if k > 0 {
      expect move_ball(edit world, number, at) is none and world.ledger.rests_on.has(number)
    }
  }
}

pub fn add_thing(edit world: World, thing: Thing, at: Vec2) {
  world.ledger.scatter(world.yard.cell_at(at), thing)
}

// Puts a new thing on a ball, at an offset from its center.
pub fn dress(edit world: World, number: Size, thing: Thing, offset: Vec2) -> Refusal? {
  add_thing(edit world, thing, Vec2.zero())
  world.pick_up(0, 0)
  world.put_down(world.disc(number).center + offset)
}
