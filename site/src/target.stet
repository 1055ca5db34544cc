// What a press with Build takes. It goes by the shapes that are drawn.
import shading { Vec2 }
import ./building { thing_reach }
import ./draw/outfits
import ./draw/things { Figure }
import ./snowman { disc_of }
import ./world { World, near_miss }

// A twig is thin, so a press within this many cells of a thing's outline is a hit.
const fingertip: F32 = 0.8

// No thing on the lawn reaches farther than this from the center of its cell.
const longest_reach: F32 = 6

pub type Target = worn(ball: Size, layer: Size) | ball(Size) | lying(cell: Size, position: Size)

// A near miss counts only if the press hits nothing.
pub fn Target.under(world: World, at: Vec2) -> Target? {
  if worn_under(world, at) is some(worn) { return worn }
  if world.ball_under(at, slack: 0) is some(number) { return :ball(number) }
  if lying_under(world, at, fingertip) is some(lying) { return lying }
  if world.ball_under(at) is some(number) { return :ball(number) }
  lying_under(world, at, near_miss)
}

pub fn Target.ball_number(self) -> Size? {
  match self {
    :worn(number, _) | :ball(number) => number
    :lying(_, _) => none
  }
}

// While a press lasts, its target may melt, be wound in or blow away.
pub fn Target.is_there(self, world: World) -> Bool {
  spirals = world.ledger.spirals
  match self {
    :worn(number, layer) => spirals[number].wound() <= layer < spirals[number].layers.size
    :ball(number) => world.ball(number) is not none
    :lying(cell, position) => position < world.ledger.cells[cell].things.size
  }
}

fn worn_under(world: World, at: Vec2) -> Target? {
  var found: Target? = none, nearest = fingertip
  for ball in world.balls {
    (inside, disc) = (world.ledger.spirals[ball.spiral], disc_of(ball, world.ledger))

    // A thing that was let go just off the rim moved onto it, and can be taken from the same place.
    on_ball = if disc.distance_to(at) <= thing_reach { disc.nearest_to(at) } else { at }
    for k, figure in outfits.figures(ball, inside, disc.center) {
      distance = max(min(figure.distance_to(at), figure.distance_to(on_ball)), 0)
      if distance <= nearest {
        (found, nearest) = (:worn(ball.spiral, inside.wound() + k), distance)
      }
    }
  }

  found
}

fn lying_under(world: World, at: Vec2, slack: F32) -> Target? {
  (yard, cells) = (world.yard, world.ledger.cells)

  // Even in a heap, the thing that was just put down here comes first.
  pressed = yard.cell_at(at)
  if yard.keep_inside(at, 0) == at and cells[pressed].things.size > 0 {
    return :lying(pressed, cells[pressed].things.size - 1)
  }

  near = yard.cells_within(at, longest_reach + slack)
  for cell in near.sorted_by(cell => (yard.center_of(cell) - at).length()) {
    figures = cells[cell].things.map(thing => Figure.lying(thing, yard.center_of(cell)))
    hit = figures.find_last_where(figure => figure.distance_to(at) <= slack)
    if hit is some(position) { return :lying(cell, position) }
  }

  none
}
