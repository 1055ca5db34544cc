// The turn of the year in a whole yard.
import shading { vec2 }
import ./lawns { lawn }
import ./session { Request, run, with_a_ball }
import ./weather { Season }
import ./world { World }

fn run_through(edit world: World, season: Season) {
  expect world.weather.season == season
  deadline = world.time + 120
  while world.weather.season == season and world.time < deadline { world.step() }
}

test "left alone, the yard has balls and rings year after year, and loses nothing" {
  set_time_limit(5m)
  var world = World(lawn, each(1, 2))
  world.let_children_in()
  for _ in 0..4 {
    run_through(edit world, :winter)
    expect world.balls.count(ball => ball.radius > 8) >= 2
    expect world.children.all(child => lawn.keep_inside(child.at, -8) == child.at)
    run_through(edit world, :thaw)
    expect world.balls.is_empty() and world.thaw.stains.size > 200
    expect world.ledger.cells.sum(cell => cell.things.size) == world.ledger.scattered.size
    run_through(edit world, :spring)
    run_through(edit world, :snowfall)
    expect world.thaw.stains.is_empty() and world.thaw.slides.is_empty()
  }

  expect world.ledger.spirals.size <= 6
}

test "a ball keeps its snow until a thaw, even through a snowfall" {
  var world = World(lawn, 1)
  expect world.pack(vec2(120, 60)) == 0
  season = each(Season.snowfall, Season.winter, Season.thaw)
  packed = world.ledger.spirals[0].snow
  world.begin(season)
  for _ in 0..12 * 60 { world.step() }
  expect (world.ledger.spirals[0].snow < packed) == (season == :thaw)
}

test "the wind blows when snow ends the spring, but not when it's called for in winter" {
  var world = World(lawn, 1)
  season = each(Season.spring, Season.winter)
  world.begin(season)
  before = copy world.ledger.cells
  world.begin(:snowfall)
  expect (world.ledger.cells != before) == (season == :spring)
}

test "the thaw waits for someone who's tracing a slice" {
  var session = with_a_ball()
  session.handle(:toggle_slice)
  for k in 0..110 {
    session.handle(:point(session.layout().open_plate().center + F32(k % 50)))
    run(edit session, 1)
  }

  expect session.world.weather.season == :winter
}

test "every kind of play puts off the thaw, and a pointer that only passes by doesn't" {
  var late = with_a_ball()
  is_open = each(true, false)
  if is_open { late.handle(:toggle_slice) }
  while late.world.weather.age < 109.5 { late.step() }

  (on_plate, on_lawn) = (late.layout().plate().center, vec2(200, 250))
  for (request, is_play) in [
    (Request.press(on_lawn), true),
    (Request.press(on_plate), true),
    (Request.point(on_lawn), false),
    (Request.point(on_plate), is_open),
    (Request.steer(vec2(1, 0)), true),
    (Request.steer(none), false),
    (Request.shift(false), false),
    (Request.leave_ball, true),
    (Request.choose(:scatter), true),
    (Request.undo, true),
    (Request.toggle_slice, true),
    (Request.close_slice, true),
  ] {
    var session = copy late
    session.handle(request)
    run(edit session, 1)
    expect (request, session.world.weather.season == :winter) == (request, is_play)
  }
}
