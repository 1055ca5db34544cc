import shading { vec2 }
import ./lawns { lawn, packed_at, roll_right, snowy }
import ./paint { pour }

test "pointing anywhere across the band finds that point of it" {
  radius = F32(each(10..40)) * 0.37
  for off_center in [-0.7, 0.0, 0.7] {
    expect radius_at(place_of(radius) * (1 + F32(off_center) / radius)).is_near(radius, 0.001)
  }
}

test "the band is dyed just where the ball crossed the paint" {
  var ledger = snowy(), rolled = packed_at(edit ledger, 10), radii = List<F32>()
  pour(edit ledger, lawn, :sky, vec2(80, 75), 20)
  for x in [45, 76, 120] {
    roll_right(edit rolled, edit ledger, F32(x))
    radii.push(rolled.radius)
  }

  dyes = radii.map(radius => dye_at(rolled, ledger.spirals[0].layers, radius))
  expect dyes[0].a == 0 and dyes[2].a == 0
  expect dyes[1].a > 0.7 and dyes[1].b > dyes[1].r * 5
}

test "the band winds clockwise from the right, and is one width farther out at each turn" {
  for (turns, toward) in [(1.0, vec2(1, 0)), (1.25, vec2(0, 1)), (2.5, vec2(-1, 0))] {
    radius = F32(turns) * 1.45
    expect (place_of(radius) - toward * radius).length() < 0.001
  }
}
