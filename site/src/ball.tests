import ./lawns { lawn, packed_at, roll_right, snowy }

fn bare_cells_in_column(ledger: Ledger, column: Int) -> Int {
  List
    .filled_by(lawn.rows, row => ledger.cells[row * lawn.columns + column].snow)
    .count(snow => snow == 0)
}

test "a rolling ball leaves a widening track, and keeps all of its snow" {
  var ledger = snowy(), ball = packed_at(edit ledger, 10)
  roll_right(edit ball, edit ledger, 180)
  widths = [5, 20, 90, 170].map(column => bare_cells_in_column(ledger, column))
  expect widths[0] == 0 and 0 < widths[1] < widths[2] < widths[3]
  expect ledger.spirals[0].snow == 70 * ledger.cells.count(cell => cell.snow == 0)
  expect ball.spots.size == ledger.spirals[0].layers.size
}

test "at each step, a ball peels just the damp cells that are under it, and notes where it was" {
  var ledger = snowy(), ball = packed_at(edit ledger, 100)
  for at in 0..lawn.cell_count() by 3 { ledger.set_dampness(at, 49) }
  toward = each(vec2(500, 0), vec2(-300, 400))
  for _ in 0..30 {
    (before, reach, known) = (copy ledger.cells, ball.radius * 0.74, ball.spots.size)
    ball.push(toward)
    ball.roll(edit ledger, lawn)
    under = List.filled_by(before.size, at => at).filter(at => {
      center = vec2(F32(at % 200) + 0.5, F32(at / 200) + 0.5)
      before[at].snow > 0 and at % 3 != 0 and (center - ball.at).length() <= reach
    })

    expect ledger.spirals[0].layers[known..].map(layer => layer.from) == under
    expect ball.spots[known..].all(spot => spot.ball_at == ball.at)
  }

  expect ball.spots.size > 80
}

test "powder won't pack, and a ball crosses it without growing" {
  var ledger = snowy(), ball = packed_at(edit ledger, 10)
  for at in 0..lawn.cell_count() { ledger.set_dampness(at, 49) }
  expect pack(edit ledger, lawn, vec2(50, 50)) is none
  radius = ball.radius
  roll_right(edit ball, edit ledger, 100)
  expect ball.radius == radius
}

test "the hedge stops a ball" {
  var ledger = snowy(), ball = packed_at(edit ledger, 150)
  for _ in 0..200 {
    ball.push(vec2(500, 0))
    ball.roll(edit ledger, lawn)
  }

  expect (ball.at.x + ball.radius).is_near(200, 0.01)
}

test "the top of a ball turns the way that it rolls" {
  var spin = Spin {}
  spin.roll(vec2(0, 1), 1.5708)
  expect (spin.to_yard(vec3(0, 0, 1)) - vec3(0, 1, 0)).length() < 0.001
  expect (spin.to_ball(vec3(0, 1, 0)) - vec3(0, 0, 1)).length() < 0.001
}

test "a large ball shoves a small one aside, even from its very center" {
  small = Ball { spiral: 1, at: vec2(F32(each(50, 58)), 50), radius: 2 }
  var balls = [Ball { spiral: 0, at: vec2(50, 50), radius: 10 }, small]
  jostle(edit balls, snowy())
  expect balls[0].at.x.is_near(50, 0.1) and balls[1].at.x.is_near(62, 0.1)
}
