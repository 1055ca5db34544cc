import shading { vec2 }
import ./rules/cell { Thing }
import ./rules/spiral { Layer }
import ./session { Request, builder, press_at }
import ./world { middle }

test "a caption gives a ball's size, and counts what's in it" {
  var sliced = Spiral()
  sliced.wind(Layer { from: 0, snow: 100_000, dye: none, things: [] })
  expect contents_of(sliced) == "No leaves or pebbles"
  things = [Kind.berry, Kind.maple_leaf, Kind.berry].map(kind => Thing { kind, look: 0 })
  sliced.wind(Layer { from: 1, snow: 50_000, dye: none, things })
  expect size_of(sliced) == "100 cm across, 150 kg"
  expect contents_of(sliced) == "1 maple leaf, 2 berries"
}

test "a press in the powder is explained for as long as it lasts" {
  var visit = Session(vec2(800, 500), 1)
  visit.handle(:press(vec2(150, 120)))
  expect hint(visit) == "There isn't enough damp snow here. Try in the sun."
  visit.handle(:release)
  expect hint(visit) == "Drag on sunny snow to roll a ball. Tap a ball to slice it."
}

test "the caption is of the ball that was tapped" {
  var visit = Session(vec2(800, 500), 1)
  for _ in 0..2 {
    visit.handle(:press(vec2(560, 430)))
    visit.handle(:release)
  }

  // The first tap packed a handful, and the children's balls are far larger by now.
  expect Readout.of(visit).caption?.size == "25 cm across, 2 kg"
}

test "the player is told just when there's nothing left to scatter" {
  var visit = Session(vec2(800, 500), 1)
  visit.handle(:choose(:scatter))
  while visit.world.ledger.scattered.size < 2000 {
    expect hint(visit) == "Drag to scatter things. Each handful is different."
    visit.handle(:press(vec2(400, 250)))
  }

  expect hint(visit) == "Your pockets are empty."
}

test "in spring there's no snow to roll or dye, until fresh powder falls" {
  var visit = builder([])
  for request in [Request.choose(:roll), :begin(:thaw)] { visit.handle(request) }
  while visit.world.weather.season != :spring { visit.step() }
  press_at(edit visit, middle)
  expect hint(visit) == "There's no snow here."
  for request in [Request.release, :choose(:pour(:sky))] { visit.handle(request) }
  expect hint(visit) == "Drag to pour paint on the snow, then roll through it."
  press_at(edit visit, middle)
  visit.step()
  expect hint(visit) == "There's no snow here."
  expect visit.world.ledger.cells.all(cell => cell.dye is none)
  for request in [Request.release, :choose(:roll), :begin(:snowfall)] { visit.handle(request) }
  expect hint(visit) == "Fresh powder is falling. It will stick once the sun is up."
}
