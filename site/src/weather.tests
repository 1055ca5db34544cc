import shading { Vec2, vec2 }

const lawn = Yard { columns: 120, rows: 60 }
const in_sun = vec2(100, 25)
const in_shade = vec2(35, 26)

fn run(edit weather: Weather, edit ledger: Ledger, season: Season, seconds: Int) {
  weather.begin(season)
  for _ in 0..seconds * 60 { weather.step(edit ledger) }
}

fn percent_sticky(ledger: Ledger, around: Vec2) -> Int {
  cells = lawn.cells_within(around, 10)
  cells.count(cell => ledger.cells[cell].is_sticky()) * 100 / cells.size
}

test "snow falls as powder, and the sun dampens it except in the shade" {
  var ledger = Ledger(lawn.cell_count()), weather = Weather(lawn, edit ledger)
  run(edit weather, edit ledger, :snowfall, 13)
  expect percent_sticky(ledger, in_sun) == 0
  run(edit weather, edit ledger, :winter, 5)
  expect percent_sticky(ledger, in_sun) == 100
  expect 0 < percent_sticky(ledger, in_shade) < 15
}

test "a thaw lasts until the lawn is bare, and one snowfall covers it again" {
  var ledger = Ledger(lawn.cell_count()), weather = Weather(lawn, edit ledger)
  one_night = ledger.fallen
  run(edit weather, edit ledger, :thaw, 11)
  expect not weather.is_over(ledger)
  run(edit weather, edit ledger, :thaw, 25)
  expect weather.is_over(ledger) and ledger.meltwater == one_night
  run(edit weather, edit ledger, :snowfall, 13)
  expect ledger.fallen == 2 * one_night
}

test "the thaw waits for someone who's playing" {
  var ledger = Ledger(lawn.cell_count()), weather = Weather(lawn, edit ledger)
  run(edit weather, edit ledger, :winter, 111)
  expect weather.is_over(ledger)
  weather.prolong_winter()
  expect not weather.is_over(ledger)
}

test "a thaw that's called for again and again melts the lawn as one thaw does" {
  var once = Ledger(lawn.cell_count()), steady = Weather(lawn, edit once)
  var often = Ledger(lawn.cell_count()), hurried = Weather(lawn, edit often)
  run(edit steady, edit once, :thaw, 3)
  for _ in 0..90 {
    hurried.begin(:thaw)
    for _ in 0..2 { hurried.step(edit often) }
  }

  expect often.cells.count(cell => cell.snow == 0) == 0
  expect often == once
}

test "calling again for the season that it is, at any moments, changes nothing on the lawn" (
  season: Season,
  pauses: List<u8>,
) {
  set_time_limit(5m)
  var once = Ledger(lawn.cell_count()), steady = Weather(lawn, edit once)

  // This leaves every season something to do.
  run(edit steady, edit once, :thaw, 3)
  steady.begin(season)
  var often = copy once, hurried = copy steady
  for pause in pauses {
    hurried.begin(season)
    for _ in 0..pause % 30 {
      steady.step(edit once)
      hurried.step(edit often)
    }
  }

  expect often == once
}

test "the first snow after a thaw is powder from its first flake" {
  var ledger = Ledger(lawn.cell_count()), weather = Weather(lawn, edit ledger)
  run(edit weather, edit ledger, :thaw, 36)
  run(edit weather, edit ledger, :snowfall, 1)
  expect ledger.cells.all(cell => cell.snow > 0)
  expect percent_sticky(ledger, in_sun) == 0 and percent_sticky(ledger, in_shade) == 0
}
