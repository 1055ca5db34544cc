// Leaves, pebbles and whatever else is lying about.
import math { tau }
import shading { Vec2, direction, random, vec2 }
import ./dice { Dice }
import ./rules/cell { Kind, Thing }
import ./rules/ledger { Ledger }
import ./yard { Yard }

// Things never leave the yard, so the player's supply has to end somewhere.
pub const most_things = 2000

const handfuls: [Kind; 7] = [:maple_leaf, :pebble, :birch_leaf, :berry, :cone, :twig, :carrot]

data Patch { kind: Kind, count: Size, center: Vec2, spread: F32 }

// Each kind lies in patches of its own, so that a ball gathers them in runs, and each run melts out
// as a ring.
fn patches(yard: Yard) -> List<Patch> {
  size = yard.size()
  [
    Patch { kind: :maple_leaf, count: 50, center: size * vec2(0.8, 0.24), spread: 30 },
    Patch { kind: :maple_leaf, count: 24, center: size * vec2(0.45, 0.76), spread: 13 },
    Patch { kind: :birch_leaf, count: 50, center: size * vec2(0.19, 0.74), spread: 26 },
    Patch { kind: :birch_leaf, count: 26, center: size * vec2(0.72, 0.56), spread: 12 },
    Patch { kind: :pebble, count: 34, center: size * vec2(0.53, 0.42), spread: 13 },
    Patch { kind: :pebble, count: 18, center: size * vec2(0.68, 0.84), spread: 10 },
    Patch { kind: :berry, count: 30, center: size * vec2(0.48, 0.16), spread: 14 },
    Patch { kind: :berry, count: 24, center: size * vec2(0.31, 0.58), spread: 10 },
    Patch { kind: :cone, count: 20, center: vec2(62, 40), spread: 34 },
    Patch { kind: :twig, count: 16, center: size / 2, spread: 70 },
    Patch { kind: :mitten, count: 2, center: size / 2, spread: 50 },
    Patch { kind: :carrot, count: 2, center: size / 2, spread: 50 },
  ]
}

pub fn strew(edit ledger: Ledger, yard: Yard, edit dice: Dice) {
  for patch in patches(yard) { patch.scatter(edit ledger, yard, edit dice) }
}

// Drops one thing from the player's hand. Each handful is of the next kind.
pub fn sprinkle(edit ledger: Ledger, yard: Yard, edit dice: Dice, at: Vec2, handful: Size) {
  if ledger.scattered.size >= most_things { return }
  patch = Patch { kind: handfuls[handful % handfuls.size], count: 1, center: at, spread: 7 }
  patch.scatter(edit ledger, yard, edit dice)
}

// Somewhere in one of this kind's patches.
pub fn place_for(kind: Kind, yard: Yard, edit dice: Dice) -> Vec2 {
  require kind != :pot

  patch = dice.pick(patches(yard).filter(patch => patch.kind == kind))
  patch.any_place(yard, edit dice)
}

fn Patch.any_place(self, yard: Yard, edit dice: Dice) -> Vec2 {
  yard.keep_inside(dice.near(@center, @spread), 3)
}

fn Patch.scatter(self, edit ledger: Ledger, yard: Yard, edit dice: Dice) {
  for _ in 0..@count {
    at = @any_place(yard, edit dice)
    ledger.scatter(yard.cell_at(at), Thing { kind: @kind, look: dice.bits() })
  }
}

// The way that a thing points, wherever it is.
pub fn facing(thing: Thing) -> Vec2 { direction(random(thing.look) * tau) }
