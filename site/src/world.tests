import ./lawns { lawn }

fn run_through(edit world: World, season: Season) {
  expect world.weather.season == season
  deadline = world.time + 120
  while world.weather.season == season and world.time < deadline { world.step() }
}

test "left alone, the yard has balls and rings year after year, and loses nothing" {
  set_time_limit(5m)
  var world = World(lawn, each(1, 2))
  world.let_children_in()
  for _ in 0..4 {
    run_through(edit world, :winter)
    expect world.balls.count(ball => ball.radius > 8) >= 2
    expect world.children.all(child => lawn.keep_inside(child.at, -8) == child.at)
    run_through(edit world, :thaw)
    expect world.balls.is_empty() and world.thaw.stains.size > 200
    expect world.ledger.cells.sum(cell => cell.things.size) == world.ledger.scattered.size
    run_through(edit world, :spring)
    run_through(edit world, :snowfall)
    expect world.thaw.stains.is_empty() and world.thaw.slides.is_empty()
  }

  expect world.ledger.spirals.size <= 6
}
