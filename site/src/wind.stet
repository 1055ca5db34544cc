// The gust that comes before each year's snow. Without it, everything would in time end up in the
// powder or under the hedge, where no ball picks it up again.
import shading { Vec2 }
import ./dice { Dice }
import ./litter
import ./paint { first_place, paint_in }
import ./rules/cell { Thing }
import ./rules/ledger { Ledger }
import ./thaw { Slide }
import ./yard { Yard, shade }

// Sweeps the leaves back into their drifts, along with anything else that has strayed.
pub fn blow(edit ledger: Ledger, yard: Yard, edit dice: Dice) -> List<Slide> {
  var slides = List<Slide>()

  // Things land on top of a cell's pile, so these counts keep any from being blown twice.
  counts = ledger.cells.map(cell => cell.things.size)
  for from, count in counts {
    for k in reverse 0..count {
      thing = ledger.cells[from].things[k]
      if not is_blown(thing, yard.center_of(from), yard) { continue }
      cell = yard.cell_at(home_of(thing, yard, edit dice))
      ledger.move_thing(from, k, cell)
      slides.push(Slide { thing, cell, from: yard.center_of(from), seconds: dice.between(2, 5) })
    }
  }

  slides
}

fn is_blown(thing: Thing, at: Vec2, yard: Yard) -> Bool {
  thing.kind is :maple_leaf | :birch_leaf or shade(at) > 0.3 or yard.keep_inside(at, 22) != at
}

fn home_of(thing: Thing, yard: Yard, edit dice: Dice) -> Vec2 {
  if thing.kind == :pot { return first_place(paint_in(thing)) * yard.size() }
  litter.place_for(thing.kind, yard, edit dice)
}
