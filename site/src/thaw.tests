import shading { vec2 }
import ./lawns { lawn, packed_at, roll_right, snowy }
import ./paint { pour }
import ./world { World, build_snowman, dress, move_ball, with_balls }

test "what was gathered last is dropped first, and lies in the widest ring" {
  var ledger = snowy(), thaw = Thaw()
  for look in 0..5 {
    ledger.scatter(lawn.cell_at(vec2(20 + F32(look) * 30, 75)), Thing {
      kind: :pebble,
      look: u16(look),
    })
  }

  var rolled = packed_at(edit ledger, 10)
  roll_right(edit rolled, edit ledger, 150)
  while rolled.radius > 0 { thaw.melt(edit rolled, edit ledger, lawn, 1) }

  expect thaw.slides.map(slide => slide.thing.look) == [4, 3, 2, 1, 0]
  expect thaw.slides.all(slide => ledger.cells[slide.cell].things == [slide.thing])
  distances = thaw.slides.map(slide => (lawn.center_of(slide.cell) - rolled.at).length())
  for k in 1..5 { expect distances[k] < distances[k - 1] }
}

test "each color leaves a whole ring, inside that of the color that was met after it" {
  var ledger = snowy(), thaw = Thaw()
  pour(edit ledger, lawn, :cherry, vec2(40, 75), 10)
  pour(edit ledger, lawn, :sky, vec2(120, 75), 10)
  var rolled = packed_at(edit ledger, 10)
  roll_right(edit rolled, edit ledger, 150)
  while rolled.radius > 0 { thaw.melt(edit rolled, edit ledger, lawn, 1) }

  expect thaw.stains.all(
    stain => (stain.paint == :cherry) == ((stain.at - rolled.at).length() < 13)
  )
  for k in 0..12 {
    outward = direction(F32(k) * 0.52)
    on_side =
      thaw.stains.filter(stain => (stain.at - rolled.at).normalize_or_zero().dot(outward) > 0.98)
    expect on_side.any(stain => stain.paint == :cherry)
      and on_side.any(stain => stain.paint == :sky)
  }
}

// Nine pebbles in a row, each in a splash of paint, rolled up until the hedge stops the ball.
fn rolled_to_the_hedge(edit ledger: Ledger) -> Ball {
  for look in 1..=9 {
    at = vec2(F32(look) * 20, 75)
    ledger.scatter(lawn.cell_at(at), Thing { kind: :pebble, look: u16(look) })
    pour(edit ledger, lawn, Paint.all[look % 5], at, 3)
  }

  var rolled = packed_at(edit ledger, 10)
  for _ in 0..600 {
    rolled.push(vec2(500, 0))
    rolled.roll(edit ledger, lawn)
  }

  rolled
}

test "beside the hedge and in a corner, the latest finds still lie outermost, on their own color" {
  var ledger = snowy(), thaw = Thaw(), rolled = rolled_to_the_hedge(edit ledger)
  rolled.at = lawn.keep_inside(vec2(F32(each(200, 100, 0)), F32(each(75, 0, 150))), rolled.radius)
  while rolled.radius > 0 { thaw.melt(edit rolled, edit ledger, lawn, 1) }

  expect thaw.slides.map(slide => slide.thing.look) == [9, 8, 7, 6, 5, 4, 3, 2, 1]
  distances = thaw.slides.map(slide => (lawn.center_of(slide.cell) - rolled.at).length())
  for k in 1..9 { expect distances[k] < distances[k - 1] }
  for slide in thaw.slides {
    color = Paint.all[Int(slide.thing.look) % 5]
    expect ledger.cells[slide.cell].things == [slide.thing]
    expect thaw.stains.any(stain => stain.paint == color and lawn.cell_at(stain.at) == slide.cell)
  }

  for stain in thaw.stains {
    expect (lawn.keep_inside(stain.at, 3) - stain.at).length() < 0.001
    expect stain.along.cross((stain.at - rolled.at).normalize_or_zero()).abs().is_near(1, 0.001)
  }
}

test "in the open, even nine things land on every side of the ball" {
  var ledger = snowy(), thaw = Thaw(), rolled = rolled_to_the_hedge(edit ledger)
  rolled.at = vec2(100, 75)
  while rolled.radius > 0 { thaw.melt(edit rolled, edit ledger, lawn, 1) }

  sides = thaw.slides.map(slide => (lawn.center_of(slide.cell) - rolled.at).normalize_or_zero())
  for k in 0..12 {
    expect sides.any(side => side.dot(direction(F32(k) * 0.52)) > 0.85)
  }
}

test "a ball doesn't melt in the cold" {
  var ledger = snowy(), thaw = Thaw(), rolled = packed_at(edit ledger, 10)
  for _ in 0..600 { thaw.melt(edit rolled, edit ledger, lawn, 0) }
  expect ledger.meltwater == 0
}

// The new layers are thinner than the one that the thaw had begun to soften.
test "once a thaw has been cut short, a ball keeps even the thinnest snow that it gathers" {
  var ledger = snowy(), thaw = Thaw(), rolled = packed_at(edit ledger, 10)
  thaw.melt(edit rolled, edit ledger, lawn, 1)
  for at in 0..lawn.cell_count() { ledger.melt_cell(at, 69) }
  roll_right(edit rolled, edit ledger, 30)
  melted = ledger.meltwater
  thaw.melt(edit rolled, edit ledger, lawn, 0)
  expect ledger.meltwater == melted
}

// Rolls a ball to the right until it has this weight. It meets a paint in the second fifth of that,
// and any other in the last.
fn roll_through(edit world: World, from: Vec2, kilograms: Int, paints: [Paint]) {
  number = world.pack(from) else panic("the snow there won't pack")
  while world.ledger.spirals[number].snow < kilograms * 1000 {
    (ball, fifth) = (world.disc(number), world.ledger.spirals[number].snow / (kilograms * 200))
    if fifth % 3 == 1 and paints.get(fifth / 3) is some(color) {
      world.pour(color, ball.center + vec2(ball.radius * 0.5, 0))
    }

    world.push(number, if ball.center.x < 220 { vec2(30, 0) } else { vec2(0, -30) })
    world.step()
  }

  expect world.lift(number) is none and world.put_down(from) is none
}

const foot = vec2(126, 75)

fn painted_snowman() -> World {
  var world = World(Yard.shaped_for(1.6), 1)
  roll_through(edit world, vec2(30, 136), 200, [:cherry])
  roll_through(edit world, vec2(100, 16), 80, [:lemon, :violet])
  roll_through(edit world, vec2(60, 112), 20, [:sky])
  build_snowman(edit world, foot)
  expect dress(edit world, 1, Thing { kind: :twig, look: 0 }, vec2(7, 0)) is none
  world
}

test "a snowman's lower balls lose nothing while its head melts" {
  var world = painted_snowman()
  before = copy world.ledger.spirals
  world.begin(:thaw)
  while world.ledger.spirals[2].snow > before[2].snow / 2 { world.step() }
  world.begin(:snowfall)
  while world.weather.season != :winter { world.step() }
  expect world.ledger.spirals[..2] == before[..2] and world.ledger.rests_on.size == 2
  expect world.ledger.spirals[1].worn == 1
}

test "a snowman leaves a separate ring of each color round its foot, and then spring comes" {
  var world = painted_snowman()
  world.begin(:thaw)
  for _ in 0..70 * 60 { world.step() }
  expect world.weather.season == :spring and world.balls.is_empty()

  var inside: F32 = 0
  for color in [Paint.cherry, :lemon, :violet, :sky] {
    ring = world.thaw.stains.filter(stain => stain.paint == color).map(stain => stain.at - foot)
    expect ring.all(offset => offset.length() > inside + 1)
    inside = ring.map(offset => offset.length()).max() else panic("the ring is missing")
    for k in 0..12 {
      expect ring.any(offset => offset.normalize_or_zero().dot(direction(F32(k) * 0.52)) > 0.96)
    }
  }
}

fn stains_left(take world: World) -> List<Stain> {
  world.begin(:thaw)
  while not world.balls.is_empty() { world.step() }
  world.thaw.stains
}

test "wherever a snowman stands, its bottom ball's rings lie as a lone one's, inside the others" {
  var world = painted_snowman()
  for top in [2, 1] {
    expect move_ball(edit world, top, vec2(F32(top) * 40, 75)) is none
  }

  place = each(foot, vec2(126, 0), vec2(252, 150))
  var apart = copy world
  expect move_ball(edit apart, 0, place) is none
  build_snowman(edit world, place)
  center = world.balls[0].at
  (stains, alone) = (stains_left(world), stains_left(apart).filter(stain => stain.paint == :cherry))
  expect stains.filter(stain => stain.paint == :cherry) == alone
  for k, stain in stains {
    expect (world.yard.keep_inside(stain.at, 3) - stain.at).length() < 0.001
    expect k == 0 or (stain.at - center).length() < (stains[k - 1].at - center).length()
  }
}

// Puts six carrots on a ball. Their look is the ball's number, past those of the yard's own things.
fn put_carrots_on(edit world: World, number: Size) {
  for _ in 0..6 {
    expect dress(edit world, number, carrot_of(number), Vec2.zero()) is none
  }
}

fn carrot_of(number: Size) -> Thing { Thing { kind: :carrot, look: u16(60_000 + number) } }

// How far from a place a ball's carrots have landed, with the nearest first.
fn carrot_distances(world: World, number: Size, from: Vec2) -> List<F32> {
  var distances = List<F32>()
  for cell, lying in world.ledger.cells {
    for thing in lying.things {
      if thing == carrot_of(number) { distances.push((world.yard.center_of(cell) - from).length()) }
    }
  }

  expect distances.size == 6
  distances.sorted()
}

test "a snowman behind another melts where it stands, with its head's things outermost" {
  var world = with_balls([60, 15, 400, 200, 80], ground: Yard.shaped_for(1.6))
  behind = vec2(126, 67)
  build_snowman(edit world, behind, balls: [0, 1])
  for number in [0, 1] { put_carrots_on(edit world, number) }
  build_snowman(edit world, vec2(126, 90), balls: [2, 3, 4])
  world.begin(:thaw)
  while world.ball(0) is some(body) {
    expect body.at == behind
    world.step()
  }

  expect carrot_distances(world, 0, behind)[5] < carrot_distances(world, 1, behind)[0]
}

type Kilograms = Int where 20 <= it <= 200
type Aside = Int where -12 <= it <= 12

fn weights(bottom: Kilograms, has_three: Bool) -> List<Int> {
  if has_three { [bottom, bottom / 2, bottom / 5] } else { [bottom, bottom / 3] }
}

// Whether a press somewhere on a ball would take it.
fn can_be_taken(world: World, number: Size) -> Bool {
  disc = world.disc(number)
  List
    .filled_by(24, k => disc.center + direction(F32(k) * 0.26) * (disc.radius * 0.99))
    .any(at => world.ball_under(at, slack: 0) == number)
}

test "however two snowmen overlap, each melts at its own foot, and leaves its rings in order" (
  rear: (Kilograms, Bool),
  front: (Kilograms, Bool),
  aside: Aside,
  lifts_head: Bool,
) {
  set_time_limit(5m)
  (rear_weights, front_weights) = (weights(rear.0, rear.1), weights(front.0, front.1))
  var world = with_balls(rear_weights + front_weights, ground: Yard.shaped_for(1.6))
  (numbers, count) = (world.balls.map(ball => ball.spiral), rear_weights.size)
  build_snowman(edit world, foot, balls: numbers[..count])
  for number in 0..count { put_carrots_on(edit world, number) }
  in_front = foot + vec2(F32(aside), world.balls[0].radius + radius_of(front.0 * 1000) + 1)
  build_snowman(edit world, in_front, balls: numbers[count..])
  if lifts_head {
    expect world.lift(count - 1) is none
    world.step()
    expect world.undo().refusal is none
  }

  world.begin(:thaw)
  while not world.balls.is_empty() {
    for ball in world.balls {
      expect ball.at == if ball.spiral < count { foot } else { in_front }
    }

    expect world.ball(0) is none or world.ledger.is_built_on(0) or can_be_taken(world, 0)
    for _ in 0..10 { world.step() }
  }

  for number in 1..count {
    expect carrot_distances(world, number - 1, foot)[5] < carrot_distances(world, number, foot)[0]
  }
}
